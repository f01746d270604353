fn with_rooms(rooms: [Size]) -> List<Payer> { rooms.map(room => Payer { room }) }

test "people with room to spare pay the same" {
  expect split(900, with_rooms([500, 300, 900])) == [300, 300, 300]
}

test "the odd dollars go to the first payers" {
  expect split(1002, with_rooms([500, 500, 500, 500])) == [251, 251, 250, 250]
}

test "the others make up evenly for what one can't pay" {
  expect split(1000, with_rooms([100, 900, 280, 900])) == [100, 310, 280, 310]
}

test "a credit lowers a share, but is never paid out" {
  payers = [Payer { room: 900, credit: 100 }, Payer { room: 900 }, Payer { room: 900, credit: 800 }]
  expect split(500, payers) == [200, 300, 0]
}

test "a free party costs nobody anything" { expect split(0, with_rooms([0, 50])) == [0, 0] }

test "a cost that takes every dollar can still be split" (rooms: [u8; 6]) {
  limits = rooms.map(room => Int(room))
  expect split(limits.sum(), rooms.map(room => Payer { room })) == limits
}

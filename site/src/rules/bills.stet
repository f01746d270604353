// What the celebration really cost, and who paid. The family enters these in the open.
import json { Json }
import ./party { Party, is_same_name }

pub const max_bills = 30
pub const max_total = 1_000_000

pub type Amount = Int where 1 <= it <= max_total

// A sibling goes by name, since a change to the setup can move their seat.
pub type PaidBy = kitty | sibling(name: Text)

pub data Bill { description: Text, amount: Amount, paid_by: PaidBy }

pub Bill is Json

pub fn total_of(bills: [Bill]) -> Int { bills.sum(bill => Int(bill.amount)) }

pub fn are_within_limits(bills: [Bill]) -> Bool {
  claim result == (bills.size <= 30 and bills.sum(bill => Int(bill.amount)) <= 1_000_000)

  bills.size <= max_bills and total_of(bills) <= max_total
}

// Whether they differ in nothing but descriptions and payers, if they differ at all.
pub fn is_correction(was: [Bill], now: [Bill]) -> Bool {
  claim result == have_same_amounts(was, now)

  was.map(bill => bill.amount) == now.map(bill => bill.amount)
}

pub spec fn have_same_amounts(a: [Bill], b: [Bill]) -> Bool {
  a.size == b.size and every position, bill in a { bill.amount == b[position].amount }
}

// It's none if the kitty paid, or somebody who has left the family.
pub fn Bill.payer_seat(self, party: Party) -> Int? {
  :sibling(name) = @paid_by else return none
  party.siblings.find_where(other => is_same_name(name, other))
}

pub fn Bill.has_payer(self, party: Party) -> Bool {
  @paid_by is :kitty or @payer_seat(party) is not none
}

// What one sibling has paid toward the bills from their own pocket.
pub fn paid_from(seat: Int, bills: [Bill], party: Party) -> Int {
  claim result == paid_by_seat(seat, bills, party)

  bills.sum(bill => if bill.payer_seat(party) == seat { Int(bill.amount) } else { 0 })
}

// Every bill that has a payer was paid once, by the kitty or by one sibling.
pub proof fn each_is_paid_once(bills: [Bill], party: Party) {
  require every bill in bills { bill.has_payer(party) }
  claim paid_by_first(party.siblings.size, bills, party) + paid_by_kitty(bills)
    == bills.sum(bill => Int(bill.amount))

  add_up_by_seat(party.siblings.size, bills, party)
}

proof fn add_up_by_seat(seats: Int, bills: [Bill], party: Party) {
  require seats >= 0
  claim paid_by_first(seats, bills, party) == bills.sum(bill => {
    if bill.payer_seat(party) is some(seat) and seat < seats { Int(bill.amount) } else { 0 }
  })

  if seats > 0 { add_up_by_seat(seats - 1, bills, party) }
}

pub spec fn paid_by_first(seats: Int, bills: [Bill], party: Party) -> Int {
  range_list(0, seats).sum(seat => paid_by_seat(seat, bills, party))
}

// `paid_from` for claims, where it can't overflow.
pub spec fn paid_by_seat(seat: Int, bills: [Bill], party: Party) -> Int {
  bills.sum(bill => if bill.payer_seat(party) == seat { Int(bill.amount) } else { 0 })
}

pub spec fn paid_by_kitty(bills: [Bill]) -> Int {
  bills.sum(bill => if bill.paid_by is :kitty { Int(bill.amount) } else { 0 })
}

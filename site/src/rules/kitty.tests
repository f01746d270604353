import json
import ./answers { Proposal }
import ./gathering { Figures, Form, Gathering, Statement }
import ./helpers {
  bill, cy_at_240, every_order, food_and_flowers, garden_lovers, lock_at, make_plan, planned,
  usual_party,
}
import ./party { Money, Party }

fn form(family: Gathering, seat: Int) -> Form {
  some(:form(it)) = family.open_kitty(seat, lock_at(family, seat)) else panic("there's no form")
  it
}

fn statements(family: Gathering) -> List<Statement> {
  List.filled_by(family.party.siblings.size, seat => {
    some(:statement(it)) = family.open_kitty(seat, lock_at(family, seat)) else panic("no result")
    it
  })
}

fn shares(family: Gathering) -> List<Int> { statements(family).map(it => it.share) }

fn moves(family: Gathering) -> List<Int> { statements(family).map(it => it.move()) }

// Seals a sibling's figures as they stand, but for any that are given.
fn seal(
  edit family: Gathering,
  seat: Int,
  fare: Money? = none,
  limit: Size? = none,
  put_in: Int? = none,
) -> Bool {
  was = form(family, seat).figures
  family.seal_figures(seat, lock_at(family, seat), Figures {
    fare: fare else was.fare,
    limit: limit else was.limit,
    put_in: put_in else was.put_in,
  })
}

fn seal_all(edit family: Gathering, order: [Int] = [0, 1, 2, 3]) {
  for seat in order { expect seal(edit family, seat) }
}

fn finish(edit family: Gathering, seat: Int) -> Bool {
  family.mark_done(seat, lock_at(family, seat))
}

const nobody: List<Bool> = [false, false, false, false]

fn with_two_bills() -> Gathering { planned(cy_at_240(), bills: food_and_flowers()) }

fn with_ben_and_cy_done() -> Gathering {
  var family = with_two_bills()
  seal_all(edit family)
  expect finish(edit family, 1) and finish(edit family, 2)
  family
}

fn short_by_43() -> Gathering {
  planned(garden_lovers(budgets: [250, 250, 250, 250]), bills: [bill("All", 1043, payer: "Ann")])
}

test "every order of turns gives the same final shares and moves" {
  start = with_two_bills()
  for order in every_order() {
    var family = copy start
    seal_all(edit family, order: order)
    expect shares(family) == [267, 267, 240, 266] and moves(family) == [-373, 267, 240, -134]
    expect family.ledger().standing == :paying(nobody, none)
  }
}

test "a turn needs a bill and its owner's word, and can be changed until the last is sealed" {
  expect planned(garden_lovers()).open_kitty(0, lock_at(with_two_bills(), 0)) is none
  var family = with_two_bills()
  figures = Figures { fare: 0, limit: 900, put_in: 0 }
  expect family.open_kitty(2, lock_at(family, 1)) is none
  expect not family.seal_figures(2, lock_at(family, 1), figures)
  expect seal(edit family, 2, limit: 900) and seal(edit family, 2, limit: 240)
  expect family.ledger().standing == :sealing([false, false, true, false], false)
  seal_all(edit family, order: [0, 1, 3])
  expect not family.seal_figures(2, lock_at(family, 2), figures)
  expect shares(family) == [267, 267, 240, 266]
}

test "real fares, planned hours and what's in the kitty all count" {
  var answers = garden_lovers(agreed: Proposal.all)
  answers[1].trips["Our parents’ town"] = :fare(136)
  var family = planned(answers, bills: [bill("Party", 900), bill("Wine", 100, payer: "Di")])
  expect form(family, 1).figures == Figures { fare: 136, limit: 2000, put_in: 0 }
  for seat, paid in [259, 63, 279, 299] {
    expect seal(edit family, seat, fare: if seat == 1 { 300 } else { 0 }, put_in: paid)
  }

  expect statements(family).map(it => it.planned_share) == [259, 63, 279, 299]
  expect shares(family) == [314, 0, 333, 353] and moves(family) == [55, -63, 54, -46]
  expect family.ledger().standing == :paying(nobody, none)
}

test "a gap unseals everybody, and stays the same until all have sealed again" {
  var family = short_by_43()
  seal_all(edit family)
  expect family.ledger().standing == :sealing(nobody, true)
  expect [0, 1, 2, 3].all(seat => form(family, seat).gap == 45)
  expect not seal(edit family, 1, limit: 249) and seal(edit family, 1, limit: 260)
  expect form(family, 3).gap == 45 and seal(edit family, 3, limit: 400)
  seal_all(edit family, order: [0, 2])
  expect shares(family) == [250, 260, 250, 283]
}

test "a second gap replaces the first, and a change to an amount ends it" {
  var family = short_by_43()
  seal_all(edit family)
  expect seal(edit family, 1, limit: 283)
  seal_all(edit family, order: [0, 2, 3])
  expect form(family, 1).gap == 10 and form(family, 1).figures.limit == 283
  expect family.set_bills(family.ledger().bills) and form(family, 1).gap == 10
  expect family.set_bills([bill("All", 1044)]) and form(family, 1).gap is none
  expect family.ledger().standing == :sealing(nobody, false)
}

test "a limit starts at what the plan took, and that extra is the last to be used" {
  start = planned(garden_lovers(budgets: [200, 220, 220, 220]))
  (total, expected) = each(
    (900, [210, 230, 230, 230]),
    (880, [205, 225, 225, 225]),
    (800, [200, 200, 200, 200]),
    (901, [0, 0, 0, 0]),
  )
  var family = copy start
  expect family.set_bills([bill("All", bills.Amount(total))])
  expect [0, 1, 2, 3].map(seat => Int(form(family, seat).figures.limit)) == [210, 230, 230, 230]
  expect not seal(edit family, 0, limit: 209)
  seal_all(edit family)
  if total == 901 { expect form(family, 0).gap == 5 } else { expect shares(family) == expected }
  expect family.board() == start.board()
}

test "a limit can be raised by any amount" {
  var family = planned(garden_lovers(), bills: [bill("All", 10_000)])
  for seat in 0..4 {
    expect seal(edit family, seat, fare: 1_000_000, limit: Size.largest())
  }

  expect shares(family) == [2500, 2500, 2500, 2500]
}

test "too many bills, or too large a total, are refused" {
  var family = with_two_bills()
  expect not family.set_bills(List.filled(31, bill("Ice", 1)))
  expect not family.set_bills([bill("Hall", 1_000_000), bill("Ice", 1)])
  expect family == with_two_bills()
}

test "a new plan keeps the bills and kitty figures, and starts fares, limits and the gap afresh" {
  var family = short_by_43()
  expect seal(edit family, 1, fare: 9, limit: 251, put_in: -30)
  seal_all(edit family, order: [0, 2, 3])
  family = family.reopened(Party { ..usual_party(), siblings: ["Al", "Ann", "Ben", "Cy"] })
  expect family.open_kitty(2, lock_at(family, 2)) is none
  make_plan(edit family, garden_lovers(budgets: [300, 300, 240, 300]))
  expect family.ledger().bills == short_by_43().ledger().bills
  expect family.ledger().standing == :sealing(nobody, false)
  expect form(family, 2).figures == Figures { fare: 0, limit: 240, put_in: -30 }
  expect form(family, 0).figures.put_in == 0 and form(family, 1).figures.put_in == 0
}

test "no turn opens while a bill's payer has left the family" {
  var family = with_two_bills().reopened(Party { ..usual_party(), siblings: ["Ann", "Ben", "Cy"] })
  make_plan(edit family, garden_lovers(budgets: [2000, 2000, 240]))
  expect family.ledger().standing == :needs_payer
  expect [0, 1, 2].all(seat => family.open_kitty(seat, lock_at(family, seat)) is none)
  expect family.set_bills([bill("Food", 640, payer: "Ann"), bill("Flowers", 400, payer: "Ben")])
  seal_all(edit family, order: [0, 1, 2])
  expect moves(family) == [-240, 0, 240]
}

test "a kitty reads back as it was saved, but not with a limit below its owner's budget" {
  var family = with_two_bills()
  expect seal(edit family, 2, limit: 241, put_in: -7)
  saved = json.encode(family)
  expect json.try_decode<Gathering>(saved) == family
  expect json.try_decode<Gathering>(saved.replace(`"limit":241`, `"limit":240`)) is not none
  expect json.try_decode<Gathering>(saved.replace(`"limit":241`, `"limit":239`)) is none
}

test "a move is counted once, with its owner's word, and only when there's a result" {
  var early = with_two_bills(), family = with_ben_and_cy_done()
  expect seal(edit early, 1) and not finish(edit early, 1)
  expect not finish(edit family, 1) and not family.mark_done(0, lock_at(family, 1))
  expect family == with_ben_and_cy_done()
  expect family.ledger().standing == :paying([false, true, true, false], none)
  expect statements(family).map(it => it.put_in) == [0, 267, 240, 0]
  expect moves(family) == [-373, 0, 0, -134]
}

test "a late bill asks each sibling only for the difference" {
  var family = with_ben_and_cy_done()
  expect family.set_bills(food_and_flowers() + [bill("Candles", 60, payer: "Cy")])
  seal_all(edit family, order: [3, 1, 0])
  expect family.ledger().standing == :sealing([true, true, false, true], false)
  expect seal(edit family, 2) and family.ledger().standing == :paying(nobody, none)
  expect shares(family) == [287, 287, 240, 286] and moves(family) == [-353, 20, -60, -114]
}

test "going round again with a fare past a limit puts shown shares back in the envelopes" {
  var family =
    planned(garden_lovers(agreed: [:show_shares]), bills: [bill("All", 1000, payer: "Ann")])
  seal_all(edit family)
  expect family.ledger().standing == :paying(nobody, [250, 250, 250, 250])
  family.go_round_again()
  expect family.ledger().standing == :sealing(nobody, false) and seal(edit family, 1, fare: 2100)
  seal_all(edit family, order: [0, 2, 3])
  expect shares(family) == [334, 0, 333, 333] and moves(family) == [-666, 0, 333, 333]
  expect family.ledger().standing == :paying(nobody, none)
}

test "a forgotten word erases its owner's kitty figure, and nobody else's" {
  var family = with_ben_and_cy_done()
  family.forget(2)
  make_plan(edit family, cy_at_240())
  expect family.ledger().bills == food_and_flowers()
  expect [0, 1, 2, 3].map(seat => form(family, seat).figures.put_in) == [0, 267, 0, 0]
  expect seal(edit family, 2, put_in: 240)
  seal_all(edit family, order: [0, 1, 3])
  expect shares(family) == [267, 267, 240, 266] and moves(family) == [-373, 0, 0, -134]
}

test "a corrected payer has another move to make, as has the old one, and nobody else" {
  (flowers, are_done, expected) = each(
    (bill("Roses", 400, payer: "Di"), [true, true, true, true], [0, 0, 0, 0]),
    (bill("Flowers", 400, payer: "DI"), [true, true, true, true], [0, 0, 0, 0]),
    (bill("Flowers", 400, payer: "Ben"), [true, false, true, false], [0, -400, 0, 400]),
    (bill("Flowers", 400), [true, true, true, false], [0, 0, 0, 400]),
  )
  var family = with_ben_and_cy_done()
  expect finish(edit family, 0) and finish(edit family, 3)
  expect family.set_bills([bill("Food", 640, payer: "Ann"), flowers])
  expect family.ledger().standing == :paying(are_done, none) and moves(family) == expected
  expect shares(family) == [267, 267, 240, 266]
  expect statements(family).map(it => it.put_in) == [-373, 267, 240, -134]
  for seat, is_done in are_done { expect finish(edit family, seat) == not is_done }
  expect moves(family) == [0, 0, 0, 0]
}

test "other amounts are no correction, even if they come to the same total" {
  amounts: List<bills.Amount> = each([400, 640], [641, 399], [1040], [640, 399, 1])
  var family = with_ben_and_cy_done()
  expect family.set_bills(amounts.map(amount => bill("Food", amount, payer: "Ann")))
  expect family.ledger().standing == :sealing(nobody, false)
}

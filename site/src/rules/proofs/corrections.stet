// Proves what the family is told after a correction, by comparing it with what they were told
// before.
part of gathering

// `set_bills` claims this of a correction. As on the page, every bill is left with a payer.
spec fn is_corrected(was: Gathering, now: Gathering) -> Bool {
  have_same_answers(was, now)
    and was.kitty is some(before)
    and now.kitty is some(after)
    and have_same_amounts(before.bills, after.bills)
    and is_corrected_copy(before, after, was.party)
    and every bill in after.bills { bill.has_payer(now.party) }
}

pub proof fn a_correction_keeps_each_turn(was: Gathering, now: Gathering, seat: Int, lock: Str) {
  require is_corrected(was, now)
  require was.open_kitty(seat, lock) returns _ and now.open_kitty(seat, lock) returns _

  // A form has the same three figures, and tells the same gap.
  claim if was.open_kitty(seat, lock) is some(:form(form)) {
    now.open_kitty(seat, lock) == some(:form(form))
  }

  // An envelope has the same final share and kitty figure, and nobody who now owes or is owed more
  // is told that they're done.
  claim if was.open_kitty(seat, lock) is some(:statement(before)) {
    now.open_kitty(seat, lock) is some(:statement(after))
      and after.share == before.share
      and after.put_in == before.put_in
      and if after.is_done {
        before.is_done and after.paid_in_bills == before.paid_in_bills
      }
  }

  if was.open_kitty(seat, lock) is some(:statement(_)) { same_final_shares(was, now) }
}

pub proof fn a_correction_keeps_shown_shares(was: Gathering, now: Gathering) {
  require is_corrected(was, now) and was.ledger() returns _ and now.ledger() returns _
  claim if was.ledger().standing is :paying(_, before) {
    now.ledger().standing is :paying(_, after) and after == before
  }

  if was.ledger().standing is :paying(_, _) { same_final_shares(was, now) }
}

// Final shares go by the total and the sealed figures, and a correction changes neither.
proof fn same_final_shares(was: Gathering, now: Gathering) {
  require is_corrected(was, now) and was.stage() returns _ and now.stage() returns _
  claim if was.kitty is some(before)
      and now.kitty is some(after)
      and before.sealed_means() is some(means)
      and was.stage() is :planned(plan) {
    after.sealed_means() == some(means)
      and identical(now.offers(), was.offers())
      and identical(now.stage(), was.stage())
      and now.shares_of(after.bills, means, plan) == was.shares_of(before.bills, means, plan)
  }

  if was.kitty is some(before) and now.kitty is some(after) {
    prove total_of(after.bills) == total_of(before.bills)
    prove identical(after.sealed_means(), before.sealed_means())
    prove identical(now.offers(), was.offers())
  }
}

// Proves that the envelopes, taken together, settle the bills. Each is worked out afresh, so no
// claim on one of them can say that they add up.
part of gathering

pub proof fn envelopes_settle_the_bills(
  gathering: Gathering,
  locks: [Text],
  statements: [Statement],
) {
  require locks.size == statements.size == gathering.seats.size and statements.size > 0
  require gathering.ledger() returns _ and every it in statements { it.move() returns _ }
  require every seat, it in statements {
    gathering.open_kitty(seat, locks[seat]) == some(:statement(it))
  }

  spec bills = gathering.ledger().bills
  spec shares = statements.map(it => it.share)
  claim shares.sum() == bills.sum(bill => Int(bill.amount))

  // If everybody does what their envelope says, each has paid just their share, and all that's gone
  // into the kitty is what it spent.
  claim every seat, it in statements {
    paid_by_seat(seat, bills, gathering.party) + it.put_in + it.move() == it.share
  }

  claim statements.sum(it => it.put_in + it.move()) == paid_by_kitty(bills)

  claim gathering.kitty?.sealed_means() is some(means)
    and every seat, share in shares { 0 <= share <= max(0, means[seat].limit - means[seat].fare) }

  claim gathering.kitty?.sealed_means() is some(means)
    and gathering.stage() is :planned(plan)
    and are_fair(shares, means, plan.option, gathering.offers(), gathering.party.hourly_rate)
  claim if gathering.ledger().standing is :paying(_, some(shown)) { shown == shares }

  prove gathering.open_kitty(0, locks[0]) is some(:statement(_))
  if gathering.kitty is some(kept)
      and kept.sealed_means() is some(means)
      and gathering.stage() is :planned(plan) {
    spec made = gathering.shares_of(kept.bills, means, plan)
    prove every seat, it in statements { it.share == made[seat] }

    // So the kitty is given the total, less what the siblings paid from their own pockets.
    each_is_paid_once(bills, gathering.party)
    prove statements.sum(it => it.put_in + it.move())
      == statements.sum(it => it.share) - statements.sum(it => it.paid_in_bills)
  }
}

// Settling up changes no answer, and so it can't change the celebration, its date or its jobs.
pub proof fn the_kitty_leaves_the_plan(a: Gathering, b: Gathering) {
  require have_same_answers(a, b) and a.board() returns _ and b.board() returns _
  claim a.board() == b.board()
}

// Proves that the shared screen and the envelopes tell of one and the same plan. `board` and `open`
// each work the plan out afresh, so neither one's claims can say that they agree.
part of gathering

// If the siblings laid their envelopes beside the screen, the plan that they'd piece together would
// add up, keep every promise and be fair.
pub proof fn envelopes_match_the_board(
  gathering: Gathering,
  announced: Announcement,
  locks: [Text],
  envelopes: [Envelope],
) {
  require gathering.board() == :decided(announced)
  require locks.size == envelopes.size == gathering.seats.size
  require every seat, envelope in envelopes {
    gathering.open(seat, locks[seat]) == some(:envelope(envelope))
  }

  claim envelopes.sum(envelope => envelope.share) == announced.option.cost()
  claim if announced.shares is some(shown) { shown == envelopes.map(envelope => envelope.share) }
  claim every seat, envelope in envelopes {
    is_own_part(envelope, announced.option, gathering.offers(), seat, gathering.party.hourly_rate)
  }

  claim is_listed(announced.option, gathering.party)
  claim every plan: Plan {
    if plan.option == announced.option and plan.shares == envelopes.map(it => it.share) {
      keeps_promises(plan, gathering.offers())
        and has_fair_shares(plan, gathering.offers(), gathering.party.hourly_rate)
    }
  }

  if gathering.stage() is :planned(made) {
    // Each envelope has its share of the one plan, so together they have all of its shares.
    prove every seat, envelope in envelopes { envelope.share == made.shares[seat] }
    prove made.shares == envelopes.map(envelope => envelope.share)
  }
}

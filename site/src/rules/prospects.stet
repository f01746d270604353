// Proves that the planner's choices depend on what's possible for the family as a whole, and not
// on who stands in the way of the rest, or why. secrecy.stet carries that to the shared screen.
part of second_round

// The same dates suit everybody and the same ideas are possible, each with as many hearts. This
// says nothing of the ideas that aren't possible, nor of what any one sibling answered.
pub spec fn have_same_prospects(party: Party, a: [Offer], b: [Offer]) -> Bool {
  (every date in party.dates { suits_all(date, a) == suits_all(date, b) })
    and every idea in party.ideas {
      is_possible(party, idea, a) == is_possible(party, idea, b)
        and if is_possible(party, idea, a) { hearts(idea, a) == hearts(idea, b) }
    }
}

spec fn suits_all(date: Date, offers: [Offer]) -> Bool {
  every offer in offers { offer.is_free_on(date) }
}

proof fn same_best_date(party: Party, a: [Offer], b: [Offer]) {
  require have_same_prospects(party, a, b)
  claim best_date(party, a) == best_date(party, b)
}

proof fn same_best_option(party: Party, a: [Offer], b: [Offer]) {
  require have_same_prospects(party, a, b)
  require best_option(party, a) returns _ and best_option(party, b) returns _
  claim best_option(party, a)?.idea == best_option(party, b)?.idea
  claim best_option(party, a)?.date == best_option(party, b)?.date
  claim if best_option(party, a) is some(it) { hearts(it.idea, a) == hearts(it.idea, b) }

  same_best_date(party, a, b)
}

// Their prospects are the same on their first answers, with the dates that were conceded, with all
// that was conceded, and with the most that could be asked.
pub spec fn look_alike(party: Party, a: [Offer], b: [Offer]) -> Bool {
  (of_a, of_b) = (answers_in(a), answers_in(b))
  have_same_prospects(party, first_offers(of_a), first_offers(of_b))
    and have_same_prospects(party, at_first_limits(a), at_first_limits(b))
    and have_same_prospects(party, a, b)
    and have_same_prospects(party, at_full_stretch(party, of_a), at_full_stretch(party, of_b))
}

pub proof fn same_second_round(party: Party, a: [Offer], b: [Offer]) {
  require look_alike(party, a, b)
  claim could_gain(party, answers_in(a)) == could_gain(party, answers_in(b))
}

pub proof fn same_choice(party: Party, a: [Offer], b: [Offer]) {
  require look_alike(party, a, b)
  require decide(party, a) returns _ and decide(party, b) returns _
  claim decide(party, a)?.option.idea == decide(party, b)?.option.idea
  claim decide(party, a)?.option.date == decide(party, b)?.option.date

  same_best_date(party, first_offers(answers_in(a)), first_offers(answers_in(b)))

  // They need a conceded date or not alike, so their baselines have the same prospects.
  prove have_same_prospects(party, baseline(party, a), baseline(party, b))
  same_best_option(party, baseline(party, a), baseline(party, b))
  same_best_option(party, a, b)
  prove every idea in party.ideas { hearts(idea, baseline(party, a)) == hearts(idea, a) }
  prove every idea in party.ideas { hearts(idea, baseline(party, b)) == hearts(idea, b) }
}

pub proof fn same_dates_and_ideas(party: Party, a: [Offer], b: [Offer]) {
  require look_alike(party, a, b)
  claim names_within_reach(party, a) == names_within_reach(party, b)
  claim every date in party.dates {
    (every it in answers_in(a) { it.on_date(date) != :no })
      == (every it in answers_in(b) { it.on_date(date) != :no })
  }

  filter_same(
    party.ideas,
    idea => is_possible(party, idea, at_first_limits(a)),
    idea => is_possible(party, idea, at_first_limits(b)),
  )
  open_at_full_stretch(party, answers_in(a))
  open_at_full_stretch(party, answers_in(b))
}

proof fn open_at_full_stretch(party: Party, answers: [Answers]) {
  claim every date in party.dates {
    suits_all(date, at_full_stretch(party, answers))
      == every it in answers { it.on_date(date) != :no }
  }
}

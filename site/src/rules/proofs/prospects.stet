// Proves that the planner's choices depend on what's possible for the family as a whole, and not
// on who stands in the way of the rest, or why. secrecy.stet carries that to the shared screen.
part of second_round

// The same dates suit everybody and the same ideas are possible, each with as many hearts. This
// says nothing of the ideas that aren't possible, nor of what any one sibling answered.
pub spec fn have_same_prospects(party: Party, a: [Offer], b: [Offer]) -> Bool {
  (every date in party.dates { suits_all(date, a) == suits_all(date, b) })
    and every idea in party.ideas {
      is_possible(party, idea, a) == is_possible(party, idea, b)
        and if is_possible(party, idea, a) { hearts(idea, a) == hearts(idea, b) }
    }
}

// Each idea that's possible for both would come to the same, with the help that it would hire. This
// says nothing of which jobs would be hired out, or why.
spec fn have_same_costs(party: Party, a: [Offer], b: [Offer]) -> Bool {
  every idea in party.ideas {
    every amount: Int {
      comes_to(party, idea, amount, a) == comes_to(party, idea, amount, b)
    }
  }
}

spec fn comes_to(party: Party, idea: Idea, amount: Int, offers: [Offer]) -> Bool {
  any option: Option {
    option.idea == idea
      and fits_with_best_roster(option, party, offers)
      and to_share(option) == amount
  }
}

spec fn suits_all(date: Date, offers: [Offer]) -> Bool {
  every offer in offers { offer.is_free_on(date) }
}

proof fn same_best_date(party: Party, a: [Offer], b: [Offer]) {
  require have_same_prospects(party, a, b)
  claim best_date(party, a) == best_date(party, b)
}

proof fn same_most_hearts(party: Party, a: [Offer], b: [Offer]) {
  require have_same_prospects(party, a, b)
  require most_hearts(party, a) returns _ and most_hearts(party, b) returns _
  claim most_hearts(party, a) == most_hearts(party, b)
}

proof fn same_best_option(party: Party, a: [Offer], b: [Offer]) {
  require have_same_prospects(party, a, b) and have_same_costs(party, a, b)
  require best_option(party, a) returns _ and best_option(party, b) returns _
  claim best_option(party, a)?.idea == best_option(party, b)?.idea

  if best_option(party, a) is some(x) and best_option(party, b) is some(y) {
    // Each one's choice was open to the other at the same cost, so they tie, and the first listed
    // wins.
    open_to_both(party, a, b, x)
    open_to_both(party, b, a, y)
    prove is_as_good(x, y, a) and is_as_good(y, x, b)
    prove x.idea == y.idea
  }
}

proof fn open_to_both(party: Party, a: [Offer], b: [Offer], option: Option) {
  require have_same_prospects(party, a, b) and have_same_costs(party, a, b)
  require fits_with_best_roster(option, party, a) and to_share(option) <= Int.max_value()
  claim comes_to(party, option.idea, to_share(option), b)
  claim hearts(option.idea, a) == hearts(option.idea, b)

  prove comes_to(party, option.idea, to_share(option), a)
}

// The rule for old saves doesn't go by the hired help, so this needn't assume the same costs.
proof fn same_old_best_option(party: Party, a: [Offer], b: [Offer]) {
  require have_same_prospects(party, a, b)
  require old_best_option(party, a) returns _ and old_best_option(party, b) returns _
  claim old_best_option(party, a)?.idea == old_best_option(party, b)?.idea
}

proof fn same_by_either_rule(party: Party, a: [Offer], b: [Offer], tie_break: TieBreak) {
  require have_same_prospects(party, a, b) and have_same_costs(party, a, b)
  require best_option_by(tie_break, party, a) returns _
  require best_option_by(tie_break, party, b) returns _

  spec of_a = best_option_by(tie_break, party, a)
  spec of_b = best_option_by(tie_break, party, b)
  claim of_a?.idea == of_b?.idea and of_a?.date == of_b?.date
  claim if of_a is some(it) { hearts(it.idea, a) == hearts(it.idea, b) }

  same_best_date(party, a, b)
  match tie_break {
    :to_share => same_best_option(party, a, b)
    :listed_price => same_old_best_option(party, a, b)
  }
}

// Their prospects are the same on their first answers, with the dates that were conceded, with all
// that was conceded, and with the most that could be asked.
pub spec fn have_same_prospects_in_each_round(party: Party, a: [Offer], b: [Offer]) -> Bool {
  (of_a, of_b) = (answers_in(a), answers_in(b))
  have_same_prospects(party, first_offers(of_a), first_offers(of_b))
    and have_same_prospects(party, at_first_limits(a), at_first_limits(b))
    and have_same_prospects(party, a, b)
    and have_same_prospects(party, at_full_stretch(party, of_a), at_full_stretch(party, of_b))
}

// The costs are the same too, with and without what was conceded. Only the choice goes by them.
pub spec fn have_same_costs_in_each_round(party: Party, a: [Offer], b: [Offer]) -> Bool {
  have_same_costs(party, baseline(party, a), baseline(party, b)) and have_same_costs(party, a, b)
}

pub proof fn same_second_round(party: Party, a: [Offer], b: [Offer]) {
  require have_same_prospects_in_each_round(party, a, b)
  claim could_gain(party, answers_in(a)) == could_gain(party, answers_in(b))
}

pub proof fn same_choice(party: Party, a: [Offer], b: [Offer], tie_break: TieBreak) {
  require have_same_prospects_in_each_round(party, a, b)
    and have_same_costs_in_each_round(party, a, b)
  require decide(party, a, tie_break) returns _ and decide(party, b, tie_break) returns _
  claim decide(party, a, tie_break)?.option.idea == decide(party, b, tie_break)?.option.idea
  claim decide(party, a, tie_break)?.option.date == decide(party, b, tie_break)?.option.date

  same_best_date(party, first_offers(answers_in(a)), first_offers(answers_in(b)))

  // They need a conceded date or not alike, so their baselines have the same prospects.
  prove have_same_prospects(party, baseline(party, a), baseline(party, b))
  same_by_either_rule(party, baseline(party, a), baseline(party, b), tie_break)
  same_most_hearts(party, a, b)
  if best_option_by(tie_break, party, a) returns _
      and best_option_by(tie_break, party, b) returns _ {
    same_by_either_rule(party, a, b, tie_break)
  }

  prove every idea in party.ideas { hearts(idea, baseline(party, a)) == hearts(idea, a) }
  prove every idea in party.ideas { hearts(idea, baseline(party, b)) == hearts(idea, b) }
}

pub proof fn same_dates_and_ideas(party: Party, a: [Offer], b: [Offer]) {
  require have_same_prospects_in_each_round(party, a, b)
  claim names_within_reach(party, a) == names_within_reach(party, b)
  claim every date in party.dates {
    (every it in answers_in(a) { it.on_date(date) != :no })
      == (every it in answers_in(b) { it.on_date(date) != :no })
  }

  filter_same(
    party.ideas,
    idea => is_possible(party, idea, at_first_limits(a)),
    idea => is_possible(party, idea, at_first_limits(b)),
  )
  open_at_full_stretch(party, answers_in(a))
  open_at_full_stretch(party, answers_in(b))
}

proof fn open_at_full_stretch(party: Party, answers: [Answers]) {
  claim every date in party.dates {
    suits_all(date, at_full_stretch(party, answers))
      == every it in answers { it.on_date(date) != :no }
  }
}

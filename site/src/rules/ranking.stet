// Picks the best of the celebrations that fit.
import ./answers { Offer }
import ./options {
  Option, fits, fits_in_first_hours, fits_with_best_roster, hearts, is_best_arranged, is_listed,
  is_possible, to_share, try_idea,
}
import ./party { Idea, Party }

// The more loved comes first, then the one with less to share, and then the lower listed price.
pub spec fn is_as_good(option: Option, other: Option, offers: [Offer]) -> Bool {
  hearts(option.idea, offers) > hearts(other.idea, offers)
    or (hearts(option.idea, offers) == hearts(other.idea, offers) and is_as_cheap(option, other))
}

spec fn is_as_cheap(option: Option, other: Option) -> Bool {
  to_share(option) < to_share(other)
    or (to_share(option) == to_share(other) and option.idea.cost <= other.idea.cost)
}

// Of two that are as good as each other, it takes the first listed.
pub fn best_option(party: Party, offers: [Offer]) -> Option? {
  claim if result is some(option) { is_listed(option, party) and fits(option, offers) }
  claim if result is some(option) { is_best_arranged(option, party, offers) }
  claim is_best_of(result, party.ideas, party, offers)
  claim if result is some(option) { is_first_of_its_rank(option, party.ideas, party, offers) }

  // Its cost fits in an Int, as proofs/prospects.stet needs in order to compare two.
  claim if result is some(option) { to_share(option) <= Int.max_value() }

  ideas = by_love_and_price(party, offers)
  var best: Option? = none
  for done, idea in ideas {
    invariant is_best_of(best, ideas[..done], party, offers)
    invariant if best is some(option) { is_first_of_its_rank(option, ideas[..done], party, offers) }

    // Help only adds to a price, so nothing that's listed at what the best comes to can beat it.
    if best is some(it)
        and (hearts(idea, offers) < hearts(it.idea, offers) or idea.cost >= it.cost()) {
      break
    }

    option = try_idea(party, idea, offers) else continue
    if best is some(it) and it.cost() <= option.cost() { continue }
    best = option
  }

  best
}

// There's a best if any of the ideas fits, and none that fits is loved more. It's as good as the
// best way to hold each, and as any other way that takes no conceded hours.
spec fn is_best_of(best: Option?, ideas: [Idea], party: Party, offers: [Offer]) -> Bool {
  every other: Option {
    if is_listed(other, party) and fits(other, offers) and ideas.has(other.idea) {
      is_compared =
        fits_with_best_roster(other, party, offers) or fits_in_first_hours(other, party, offers)
      best is some(option)
        and hearts(option.idea, offers) >= hearts(other.idea, offers)
        and if is_compared { is_as_good(option, other, offers) }
    }
  }
}

// None of the ideas that come before it is as good.
spec fn is_first_of_its_rank(option: Option, ideas: [Idea], party: Party, offers: [Offer]) -> Bool {
  any at in 0..ideas.size {
    ideas[at] == option.idea and every other: Option {
      if fits_with_best_roster(other, party, offers) and ideas[..at].has(other.idea) {
        not is_as_good(other, option, offers)
      }
    }
  }
}

// How many siblings love the most loved celebration that fits, if any does.
pub fn most_hearts(party: Party, offers: [Offer]) -> Int? {
  claim if result is some(most) {
    any idea in party.ideas {
      is_possible(party, idea, offers) and hearts(idea, offers) == most
    }
  }

  claim every idea in party.ideas {
    if is_possible(party, idea, offers) { result is some(most) and hearts(idea, offers) <= most }
  }

  for idea in by_love_and_price(party, offers) {
    if try_idea(party, idea, offers) is not none { return hearts(idea, offers) }
  }

  none
}

// Trying an idea is slow, so they're tried in this order, and a search stops as soon as it can.
pub fn by_love_and_price(party: Party, offers: [Offer]) -> List<Idea> {
  party.ideas.sorted_by(idea => (-hearts(idea, offers), idea.cost))
}

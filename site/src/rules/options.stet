// Tests each celebration against what the siblings have offered, and picks the best that fits.
import time { Date }
import ./answers { Offer }
import ./party { Idea, Party }
import ./roster { Duty, best_roster, hire_cost, hours_worked, is_workable, rank }

// A celebration with its date and its jobs worked out.
pub data Option { idea: Idea, date: Date, roster: List<Duty> }

pub fn Option.cost(self) -> Int { @idea.cost + hire_cost(@roster) }

// It's one of the family's celebrations, on one of their dates.
pub spec fn is_listed(option: Option, party: Party) -> Bool {
  party.ideas.has(option.idea) and party.dates.has(option.date)
}

// Everybody can come, the jobs get done, and what's left after their fares covers the cost.
pub spec fn fits(option: Option, offers: [Offer]) -> Bool {
  (every offer in offers {
    can_join(offer, option.idea) and offer.is_free_on(option.date)
  })
    and is_workable(option.roster, option.idea.tasks, offers)
    and option.idea.cost + hire_cost(option.roster) <= offers.sum(offer => room(offer, option.idea))
}

// There's a date and a roster with which it fits.
pub spec fn is_possible(party: Party, idea: Idea, offers: [Offer]) -> Bool {
  any option: Option {
    option.idea == idea and party.dates.has(option.date) and fits(option, offers)
  }
}

// It fits without any money or hours that were conceded, though its date may have been.
pub spec fn fits_first_limits(option: Option, offers: [Offer]) -> Bool {
  fits(option, offers)
    and option.idea.cost + hire_cost(option.roster)
      <= offers.sum(offer => first_room(offer, option.idea))
    and every seat, offer in offers {
      offer.answers.fare(option.idea.place) <= offer.answers.budget
        and hours_worked(option.roster, seat) <= offer.answers.hours
    }
}

// What somebody can put toward a celebration once they've paid to get there.
pub fn room(offer: Offer, idea: Idea) -> Size {
  max(0, offer.money() - offer.answers.fare(idea.place))
}

// The same, without any money that they conceded in the second round.
pub fn first_room(offer: Offer, idea: Idea) -> Size {
  max(0, offer.answers.budget - offer.answers.fare(idea.place))
}

fn can_join(offer: Offer, idea: Idea) -> Bool {
  offer.answers.wish(idea.name) != :no
    and offer.answers.can_reach(idea.place)
    and offer.answers.fare(idea.place) <= offer.money()
}

// How many siblings said that they'd love it.
pub fn hearts(idea: Idea, offers: [Offer]) -> Int {
  claim result == offers.count(offer => offer.answers.wishes.get(idea.name) == :yes)

  offers.count(offer => offer.answers.wish(idea.name) == :yes)
}

pub spec fn days_from(anniversary: Date, date: Date) -> Int {
  max(date.day_number() - anniversary.day_number(), anniversary.day_number() - date.day_number())
}

// More siblings love it than the other, or else as many do and its price is no higher.
pub spec fn is_as_good(idea: Idea, other: Idea, offers: [Offer]) -> Bool {
  hearts(idea, offers) > hearts(other, offers)
    or (hearts(idea, offers) == hearts(other, offers) and idea.cost <= other.cost)
}

// Its date is the nearest that suits all, and no roster that fits is to be preferred to its own.
pub spec fn is_best_arranged(option: Option, party: Party, offers: [Offer]) -> Bool {
  best_date(party, offers) == option.date and every roster: List<Duty> {
    if fits(Option { ..option, roster }, offers) {
      not (rank(roster, offers) < rank(option.roster, offers))
    }
  }
}

// Of the dates that everybody can make, finds the nearest to the anniversary.
pub fn best_date(party: Party, offers: [Offer]) -> Date? {
  claim if result is some(date) {
    party.dates.has(date) and every offer in offers { offer.is_free_on(date) }
  }

  claim every date in party.dates {
    if (every offer in offers { offer.is_free_on(date) }) {
      result is some(chosen)
        and days_from(party.anniversary, chosen) <= days_from(party.anniversary, date)
    }
  }

  open = party.dates.filter(date => offers.all(offer => offer.is_free_on(date)))
  open.min_by(date => (date.day_number() - party.anniversary.day_number()).abs())
}

pub fn try_idea(party: Party, idea: Idea, offers: [Offer]) -> Option? {
  claim if result is some(option) { identical(option.idea, idea) and fits(option, offers) }
  claim if result is some(option) { is_best_arranged(option, party, offers) }
  claim every other: Option {
    if other.idea == idea and party.dates.has(other.date) and fits(other, offers) {
      result is not none
    }
  }

  claim (result is not none) == is_possible(party, idea, offers)

  if not offers.all(offer => can_join(offer, idea)) { return none }
  date = try best_date(party, offers)
  spare = offers.sum(offer => room(offer, idea)) - idea.cost
  if spare < 0 { return none }
  Option { idea, date, roster: try best_roster(idea.tasks, offers, spare) }
}

// Finds the most loved celebration that fits. Of two that are loved equally, the cheaper wins.
pub fn best_option(party: Party, offers: [Offer]) -> Option? {
  claim if result is some(option) { is_listed(option, party) and fits(option, offers) }
  claim if result is some(option) { is_best_arranged(option, party, offers) }
  claim every other: Option {
    if is_listed(other, party) and fits(other, offers) {
      result is some(option) and is_as_good(option.idea, other.idea, offers)
    }
  }

  // Any tie that's left goes to the one that's listed first.
  claim if result is some(option) {
    any at in 0..party.ideas.size {
      party.ideas[at] == option.idea and every earlier in party.ideas[..at] {
        not (is_possible(party, earlier, offers) and is_as_good(earlier, option.idea, offers))
      }
    }
  }

  for idea in party.ideas.sorted_by(it => (-hearts(it, offers), it.cost)) {
    if try_idea(party, idea, offers) is some(option) { return option }
  }

  none
}

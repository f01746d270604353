// Tests a celebration against what the siblings have offered, and works out its date and its jobs.
import time { Date }
import ./answers { Offer }
import ./party { Idea, Party }
import ./roster {
  Duty, best_roster, cost_of_help, hire_cost, hours_worked, is_workable, keeps_first_hours, no_ties,
  offer_the_same_work, rank, same_rank,
}

// A celebration with its date and its jobs worked out.
pub data Option { idea: Idea, date: Date, roster: List<Duty> }

pub fn Option.cost(self) -> Int { @idea.cost + hire_cost(@roster) }

// The same for claims, where it can't overflow.
pub spec fn to_share(option: Option) -> Int { option.idea.cost + cost_of_help(option.roster) }

// It's one of the family's celebrations, on one of their dates.
pub spec fn is_listed(option: Option, party: Party) -> Bool {
  party.ideas.has(option.idea) and party.dates.has(option.date)
}

// Everybody can come, the jobs get done, and what's left after their fares covers the cost.
pub spec fn fits(option: Option, offers: [Offer]) -> Bool {
  (every offer in offers {
    can_join(offer, option.idea) and offer.is_free_on(option.date)
  })
    and is_workable(option.roster, option.idea.tasks, offers)
    and option.idea.cost + cost_of_help(option.roster)
      <= offers.sum(offer => room(offer, option.idea))
}

// There's a date and a roster with which it fits.
pub spec fn is_possible(party: Party, idea: Idea, offers: [Offer]) -> Bool {
  any option: Option {
    option.idea == idea and party.dates.has(option.date) and fits(option, offers)
  }
}

// It fits without any money or hours that were conceded, though its date may have been.
pub spec fn fits_first_limits(option: Option, offers: [Offer]) -> Bool {
  fits(option, offers)
    and option.idea.cost + cost_of_help(option.roster)
      <= offers.sum(offer => first_room(offer, option.idea))
    and every seat, offer in offers {
      offer.answers.fare(option.idea.place) <= offer.answers.budget
        and hours_worked(option.roster, seat) <= offer.answers.hours
    }
}

// What somebody can put toward a celebration once they've paid to get there.
pub fn room(offer: Offer, idea: Idea) -> Size {
  max(0, offer.money() - offer.answers.fare(idea.place))
}

// The same, without any money that they conceded in the second round.
pub fn first_room(offer: Offer, idea: Idea) -> Size {
  max(0, offer.answers.budget - offer.answers.fare(idea.place))
}

pub fn can_join(offer: Offer, idea: Idea) -> Bool {
  offer.answers.wish(idea.name) != :no
    and offer.answers.can_reach(idea.place)
    and offer.answers.fare(idea.place) <= offer.money()
}

// How many siblings said that they'd love it.
pub fn hearts(idea: Idea, offers: [Offer]) -> Int {
  claim result == offers.count(offer => offer.answers.wishes.get(idea.name) == :yes)

  offers.count(offer => offer.answers.wish(idea.name) == :yes)
}

pub spec fn days_from(anniversary: Date, date: Date) -> Int {
  max(date.day_number() - anniversary.day_number(), anniversary.day_number() - date.day_number())
}

// Its date is the nearest that suits all, and no roster that fits is to be preferred to its own.
pub spec fn is_best_arranged(option: Option, party: Party, offers: [Offer]) -> Bool {
  best_date(party, offers) == option.date and has_best_roster(option, offers)
}

pub spec fn has_best_roster(option: Option, offers: [Offer]) -> Bool {
  every roster: List<Duty> {
    if fits(Option { ..option, roster }, offers) {
      not (rank(roster, offers) < rank(option.roster, offers))
    }
  }
}

// It's how that celebration would be held if it were chosen, but perhaps for the date.
pub spec fn fits_with_best_roster(option: Option, party: Party, offers: [Offer]) -> Bool {
  is_listed(option, party) and fits(option, offers) and has_best_roster(option, offers)
}

// It's any way to hold that celebration without conceded hours, whether or not it's the best.
pub spec fn fits_in_first_hours(option: Option, party: Party, offers: [Offer]) -> Bool {
  is_listed(option, party) and fits(option, offers) and keeps_first_hours(option.roster, offers)
}

// Of the dates that everybody can make, finds the nearest to the anniversary.
pub fn best_date(party: Party, offers: [Offer]) -> Date? {
  claim if result is some(date) {
    party.dates.has(date) and every offer in offers { offer.is_free_on(date) }
  }

  claim every date in party.dates {
    if (every offer in offers { offer.is_free_on(date) }) {
      result is some(chosen)
        and days_from(party.anniversary, chosen) <= days_from(party.anniversary, date)
    }
  }

  open = party.dates.filter(date => offers.all(offer => offer.is_free_on(date)))
  open.min_by(date => (date.day_number() - party.anniversary.day_number()).abs())
}

pub fn try_idea(party: Party, idea: Idea, offers: [Offer]) -> Option? {
  claim if result is some(option) { identical(option.idea, idea) and fits(option, offers) }
  claim if result is some(option) { is_best_arranged(option, party, offers) }
  claim every other: Option {
    if other.idea == idea and party.dates.has(other.date) and fits(other, offers) {
      result is not none
    }
  }

  claim (result is not none) == is_possible(party, idea, offers)
  claim every other: Option {
    if other.idea == idea
        and (fits_with_best_roster(other, party, offers)
          or fits_in_first_hours(other, party, offers)) {
      result is some(option) and to_share(option) <= to_share(other)
    }
  }

  if not offers.all(offer => can_join(offer, idea)) { return none }
  date = try best_date(party, offers)
  spare = offers.sum(offer => room(offer, idea)) - idea.cost
  if spare < 0 { return none }
  Option { idea, date, roster: try best_roster(idea.tasks, offers, spare) }
}

// A roster that keeps to the first hours and costs least to staff can't be bettered by any other
// money or hours. So the best for one family is the best for any that offers the same work.
pub proof fn stays_best(option: Option, a: [Offer], b: [Offer]) {
  require offer_the_same_work(a, b, option.idea.tasks)
  require fits(option, a) and has_best_roster(option, a) and keeps_first_hours(option.roster, a)
  claim has_best_roster(option, b)

  same_rank(option.roster, option.idea.tasks, a, b)
  prove rank(option.roster, a).0 == 0
  prove every roster: List<Duty> {
    if fits(Option { ..option, roster }, b) { not (rank(roster, b) < rank(option.roster, b)) }
  } by {
    same_rank(roster, option.idea.tasks, b, a)
    prove if rank(roster, a) < rank(option.roster, a) {
      keeps_first_hours(roster, a) and cost_of_help(roster) <= cost_of_help(option.roster)
    }

    prove if rank(roster, a) < rank(option.roster, a) { fits(Option { ..option, roster }, a) }
  }
}

// Each sibling has the same budget and the same fare to it, and conceded the same money and hours.
pub spec fn have_same_means(a: [Offer], b: [Offer], option: Option) -> Bool {
  a.size == b.size and every seat in 0..a.size {
    a[seat].answers.budget == b[seat].answers.budget
      and a[seat].answers.trips.get(option.idea.place)
        == b[seat].answers.trips.get(option.idea.place)
      and a[seat].extra.money == b[seat].extra.money
      and a[seat].extra.hours == b[seat].extra.hours
  }
}

// The best roster for one family fits the other too, and no two rosters tie.
pub proof fn same_roster(of_a: Option, a: [Offer], of_b: Option, b: [Offer]) {
  require of_a.idea == of_b.idea and of_a.date == of_b.date
  require fits(of_a, a) and has_best_roster(of_a, a) and fits(of_b, b) and has_best_roster(of_b, b)
  require offer_the_same_work(a, b, of_a.idea.tasks)
  require (keeps_first_hours(of_a.roster, a) and keeps_first_hours(of_b.roster, b))
    or have_same_means(a, b, of_a)
  claim of_a.roster == of_b.roster

  same_rank(of_a.roster, of_a.idea.tasks, a, b)
  same_rank(of_b.roster, of_a.idea.tasks, b, a)
  if have_same_means(a, b, of_a) {
    prove a.sum(offer => room(offer, of_a.idea)) == b.sum(offer => room(offer, of_a.idea))
    prove fits(Option { ..of_a, roster: of_b.roster }, a)
    prove fits(Option { ..of_b, roster: of_a.roster }, b)
  } else if cost_of_help(of_a.roster) <= cost_of_help(of_b.roster) {
    prove fits(Option { ..of_b, roster: of_a.roster }, b)
    prove cost_of_help(of_a.roster) == cost_of_help(of_b.roster)
    prove fits(Option { ..of_a, roster: of_b.roster }, a)
  } else {
    prove fits(Option { ..of_a, roster: of_b.roster }, a)
    prove false
  }

  no_ties(of_a.roster, of_b.roster, of_a.idea.tasks, a)
}

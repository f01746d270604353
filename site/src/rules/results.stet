// Divides a plan into what everybody may see, and what goes in each sibling's envelope.
import ./answers { Answers, Offer, at_first_limits }
import ./options { Option, fits, fits_first_limits, is_listed, is_possible, try_idea }
import ./party { Hours, Money, Party, Task }
import ./plan { Plan, fare_to, planned_means }
import ./roster { hours_worked }
import ./sharing {
  Credit, are_safe_to_show, credit_for, hours_of, may_show, travel_credit, work_credit,
}

// The plan as the shared screen has it. No field can hold an answer, or why an idea was set aside.
pub data Announcement {
  option: Option,
  // These are by seat. They're none if they have to stay in the envelopes.
  shares: List<Int>?,
  // The names of the ideas that fit on the plan's date, within everybody's first money and hours.
  within_reach: List<Text>,
}

// One sibling's part, beside what they first offered. It's for their eyes only.
pub data Envelope {
  share: Int,
  fare: Money,
  budget: Money,
  tasks: List<Task>,
  hours: Int,
  hours_offered: Hours,
  credit: Credit,
}

pub fn announce(party: Party, plan: Plan, offers: [Offer]) -> Announcement {
  require plan.shares.size == offers.size
  claim identical(result.option, plan.option)
  claim if result.shares is some(shown) { shown == plan.shares }
  claim (result.shares is not none)
    == are_safe_to_show(plan.shares, planned_means(plan.option, offers), offers)

  // Nothing is set aside that could be held on the plan's date, within everybody's first limits.
  claim every other: Option {
    if is_listed(other, party)
        and other.date == plan.option.date
        and fits_first_limits(other, offers) {
      result.within_reach.has(other.idea.name)
    }
  }

  // Nor is any said to fit that would need conceded money or hours.
  claim result.within_reach == names_within_reach(party, offers)

  modest = at_first_limits(offers)
  fitting = party.ideas.filter(idea => try_idea(party, idea, modest) is not none)

  // Whatever fits the first limits still fits once the extra money and hours are taken back.
  prove every other: Option {
    if is_listed(other, party) and fits_first_limits(other, offers) { fitting.has(other.idea) }
  } by {
    prove fits(other, modest)
  }

  is_shown = may_show(plan.shares, planned_means(plan.option, offers), offers)
  Announcement {
    option: plan.option,
    shares: if is_shown { plan.shares } else { none },
    within_reach: fitting.map(idea => idea.name),
  }
}

pub spec fn names_within_reach(party: Party, offers: [Offer]) -> [Text] {
  party.ideas
    .filter(idea => is_possible(party, idea, at_first_limits(offers)))
    .map(idea => idea.name)
}

// So `names_within_reach` has just the ideas that need no conceded money or hours.
pub proof fn first_limits_have_no_extras(option: Option, offers: [Offer]) {
  claim fits(option, at_first_limits(offers)) == fits_first_limits(option, offers)
}

// All in the envelope but its share, which is to say the seat's own figures for that celebration.
pub spec fn is_own_part(
  envelope: Envelope,
  option: Option,
  offers: [Offer],
  seat: Int,
  hourly_rate: Money,
) -> Bool {
  own_duties = option.roster.filter(duty => duty.worker == :sibling(seat))
  0 <= seat < offers.size
    and envelope.tasks == own_duties.map(duty => duty.task)
    and envelope.hours == hours_of(option, seat)
    and envelope.fare == fare_to(option, offers[seat])
    and envelope.budget == offers[seat].answers.budget
    and envelope.hours_offered == offers[seat].answers.hours
    and envelope.credit.travel == travel_credit(offers, fare_to(option, offers[seat]))
    and envelope.credit.work == work_credit(option, offers, seat, hourly_rate)
}

pub fn envelope_for(party: Party, plan: Plan, offers: [Offer], seat: Int) -> Envelope {
  require 0 <= seat < offers.size and plan.shares.size == offers.size
  claim result.share == plan.shares[seat]
  claim is_own_part(result, plan.option, offers, seat, party.hourly_rate)

  answers = offers[seat].answers
  fare = answers.fare(plan.option.idea.place)
  roster = plan.option.roster
  Envelope {
    share: plan.shares[seat],
    fare,
    budget: answers.budget,
    tasks: roster.filter(duty => duty.worker == :sibling(seat)).map(duty => duty.task),
    hours: hours_worked(roster, seat),
    hours_offered: answers.hours,
    credit: credit_for(plan.option, offers, seat, fare, party.hourly_rate),
  }
}

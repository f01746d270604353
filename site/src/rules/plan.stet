// Turns the chosen celebration into a plan, with a share for each sibling.
import ./answers { Offer, all_agree }
import ./options { Option, first_room, fits, room }
import ./party { Money }
import ./roster { hours_worked }
import ./split { Payer, odd_dollar, split_in_two }

pub data Plan { option: Option, shares: List<Int> }

// What a plan promises the family, written from their answers and not from the planner's helpers.
pub spec fn keeps_promises(plan: Plan, offers: [Offer]) -> Bool {
  adds_up(plan)
    and gets_done(plan.option, offers.size)
    and plan.shares.size == offers.size
    and every seat, offer in offers {
      is_affordable(plan, seat, offer) and is_doable(plan, seat, offer) and is_welcome(plan, offer)
    }
}

// Each of the celebration's jobs goes to one of the family, or to help that can be hired.
spec fn gets_done(option: Option, siblings: Int) -> Bool {
  option.roster.size == option.idea.tasks.size and every i, duty in option.roster {
    duty.task == option.idea.tasks[i] and match duty.worker {
      :sibling(seat) => 0 <= seat < siblings
      :hired => duty.task.hire is not none
    }
  }
}

spec fn adds_up(plan: Plan) -> Bool {
  help = plan.option.roster.sum(duty => {
    if duty.worker is :hired { Int(duty.task.hire else 0) } else { 0 }
  })

  plan.shares.sum() == plan.option.idea.cost + help
}

spec fn is_affordable(plan: Plan, seat: Int, offer: Offer) -> Bool {
  offer.answers.trips.get(plan.option.idea.place) is some(:fare(fare))
    and plan.shares[seat] >= 0
    and plan.shares[seat] + fare <= offer.answers.budget + offer.extra.money
}

spec fn is_doable(plan: Plan, seat: Int, offer: Offer) -> Bool {
  hours = hours_of(plan.option, seat)
  hours <= offer.answers.hours + offer.extra.hours and every duty in plan.option.roster {
    if duty.worker == :sibling(seat) {
      offer.answers.jobs.get(duty.task.job) is some(:yes | :maybe)
    }
  }
}

spec fn is_welcome(plan: Plan, offer: Offer) -> Bool {
  stance = offer.answers.dates.get(plan.option.date)
  (stance == :yes or (stance == :maybe and offer.extra.dates.has(plan.option.date)))
    and offer.answers.wishes.get(plan.option.idea.name) is some(:yes | :maybe)
}

// Nobody goes past the money or the hours that they first offered.
pub spec fn keeps_first_limits(plan: Plan, offers: [Offer]) -> Bool {
  plan.shares.size == offers.size and every seat, offer in offers {
    plan.shares[seat] + offer.answers.fare(plan.option.idea.place) <= offer.answers.budget
      and hours_worked(plan.option.roster, seat) <= offer.answers.hours
  }
}

// The shares are as even as the limits allow. An odd dollar goes to the earlier seat.
pub spec fn is_fair(plan: Plan, offers: [Offer], hourly_rate: Money) -> Bool {
  plan.shares.size == offers.size
    and is_even_within_budgets(plan, offers, hourly_rate)
    and is_even_past_budgets(plan, offers)
}

// While one sibling has some of their budget left, nobody's share goes past their own, and nobody
// who pays has given more.
spec fn is_even_within_budgets(plan: Plan, offers: [Offer], hourly_rate: Money) -> Bool {
  every seat in 0..offers.size {
    every other in 0..offers.size {
      if plan.shares[seat] > 0 and past_budget(plan, offers, other) < 0 {
        past_budget(plan, offers, seat) <= 0
          and given(plan, offers, seat, hourly_rate)
            <= given(plan, offers, other, hourly_rate) + odd_dollar(seat, other)
      }
    }
  }
}

// Nobody's share takes more conceded money than that of a sibling who has some of theirs left.
spec fn is_even_past_budgets(plan: Plan, offers: [Offer]) -> Bool {
  every seat in 0..offers.size {
    every other, offer in offers {
      spent = plan.shares[other] + fare_to(plan.option, offer)
      if past_budget(plan, offers, seat) > 0 and spent < offer.answers.budget + offer.extra.money {
        past_budget(plan, offers, seat)
          <= past_budget(plan, offers, other) + odd_dollar(seat, other)
      }
    }
  }
}

// How far a share goes past what the fare leaves of a budget. It's negative if there's some left.
spec fn past_budget(plan: Plan, offers: [Offer], seat: Int) -> Int {
  plan.shares[seat] - max(0, offers[seat].answers.budget - fare_to(plan.option, offers[seat]))
}

spec fn given(plan: Plan, offers: [Offer], seat: Int, hourly_rate: Money) -> Int {
  plan.shares[seat]
    + travel_credit(plan.option, offers, seat)
    + work_credit(plan.option, offers, seat, hourly_rate)
}

pub spec fn travel_credit(option: Option, offers: [Offer], seat: Int) -> Int {
  is_agreed = every offer in offers { offer.answers.votes.get(:count_travel) == true }
  if is_agreed { fare_to(option, offers[seat]) } else { 0 }
}

pub spec fn work_credit(option: Option, offers: [Offer], seat: Int, hourly_rate: Money) -> Int {
  is_agreed = every offer in offers { offer.answers.votes.get(:count_work) == true }
  if is_agreed { hours_of(option, seat) * hourly_rate } else { 0 }
}

pub spec fn fare_to(option: Option, offer: Offer) -> Int {
  if offer.answers.trips.get(option.idea.place) is some(:fare(fare)) { Int(fare) } else { 0 }
}

pub spec fn hours_of(option: Option, seat: Int) -> Int {
  option.roster.sum(duty => if duty.worker == :sibling(seat) { Int(duty.task.hours) } else { 0 })
}

// What a sibling counts as having given before they pay a share.
pub data Credit { travel: Size, work: Size }

pub fn credit_for(option: Option, offers: [Offer], seat: Int, hourly_rate: Money) -> Credit {
  require 0 <= seat < offers.size
  claim result.travel == travel_credit(option, offers, seat)
  claim result.work == work_credit(option, offers, seat, hourly_rate)

  fare = offers[seat].answers.fare(option.idea.place)
  wages = hours_worked(option.roster, seat) * hourly_rate
  Credit {
    travel: if all_agree(offers, :count_travel) { fare } else { 0 },
    work: if all_agree(offers, :count_work) { wages } else { 0 },
  }
}

// Money from the second round only covers what the first answers can't, so that nobody stretches
// while somebody else has room to spare.
pub fn settle(option: Option, offers: [Offer], hourly_rate: Money) -> Plan {
  proved require fits(option, offers)
  claim identical(result.option, option) and keeps_promises(result, offers)
  claim is_fair(result, offers, hourly_rate)

  payers = List.filled_by(offers.size, seat => {
    credit = credit_for(option, offers, seat, hourly_rate)
    Payer { room: first_room(offers[seat], option.idea), credit: credit.travel + credit.work }
  })

  stretchers = offers.map(offer => {
    Payer { room: room(offer, option.idea) - first_room(offer, option.idea) }
  })

  Plan { option, shares: split_in_two(option.cost(), payers, stretchers) }
}

pub spec fn earn_the_same_credit(
  a: [Offer],
  b: [Offer],
  option: Option,
  hourly_rate: Money,
) -> Bool {
  a.size == b.size and every seat in 0..a.size {
    travel_credit(option, a, seat) == travel_credit(option, b, seat)
      and work_credit(option, a, seat, hourly_rate) == work_credit(option, b, seat, hourly_rate)
  }
}

// Shares that leave everybody some of their budget are the only fair ones, whatever the budgets.
pub proof fn only_fair_shares(of_a: Plan, a: [Offer], of_b: Plan, b: [Offer], hourly_rate: Money) {
  require of_a.option == of_b.option and earn_the_same_credit(a, b, of_a.option, hourly_rate)
  require keeps_promises(of_a, a) and is_fair(of_a, a, hourly_rate)
  require keeps_promises(of_b, b) and is_fair(of_b, b, hourly_rate)
  require every seat in 0..a.size {
    past_budget(of_a, a, seat) < 0 and past_budget(of_a, b, seat) < 0
  }

  claim of_a.shares == of_b.shares

  // The totals are the same, so if the shares differed, one would be higher and another lower.
  prove every i in 0..a.size {
    every j in 0..a.size {
      not (of_a.shares[i] > of_b.shares[i] and of_a.shares[j] < of_b.shares[j])
    }
  }
}

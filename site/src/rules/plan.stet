// Turns the chosen celebration into a plan, with a share for each sibling.
import ./answers { Offer }
import ./options { Option, fits }
import ./party { Money }
import ./roster { hours_worked }
import ./sharing { Means, are_fair, hours_of, share_out }

pub data Plan { option: Option, shares: List<Int> }

pub fn plan_for(option: Option, offers: [Offer], hourly_rate: Money) -> Plan {
  proved require fits(option, offers)
  claim identical(result.option, option) and keeps_promises(result, offers)
  claim has_fair_shares(result, offers, hourly_rate)

  means = planned_means(option, offers)
  Plan { option, shares: share_out(option.cost(), means, option, offers, hourly_rate) }
}

// Each sibling's fare is the one that they gave, and their limit takes in any conceded money.
pub fn planned_means(option: Option, offers: [Offer]) -> List<Means> {
  claim result.size == offers.size and every seat, offer in offers {
    result[seat].fare == fare_to(option, offer)
      and result[seat].limit == offer.answers.budget + offer.extra.money
  }

  offers.map(offer => Means { fare: offer.answers.fare(option.idea.place), limit: offer.money() })
}

pub spec fn fare_to(option: Option, offer: Offer) -> Int {
  if offer.answers.trips.get(option.idea.place) is some(:fare(fare)) { Int(fare) } else { 0 }
}

pub spec fn has_fair_shares(plan: Plan, offers: [Offer], hourly_rate: Money) -> Bool {
  are_fair(plan.shares, planned_means(plan.option, offers), plan.option, offers, hourly_rate)
}

// What a plan promises the family, written from their answers and not from the planner's helpers.
pub spec fn keeps_promises(plan: Plan, offers: [Offer]) -> Bool {
  adds_up(plan)
    and gets_done(plan.option, offers.size)
    and plan.shares.size == offers.size
    and every seat, offer in offers {
      is_affordable(plan, seat, offer) and is_doable(plan, seat, offer) and is_welcome(plan, offer)
    }
}

// Each of the celebration's jobs goes to one of the family, or to help that can be hired.
spec fn gets_done(option: Option, siblings: Int) -> Bool {
  option.roster.size == option.idea.tasks.size and every i, duty in option.roster {
    duty.task == option.idea.tasks[i] and match duty.worker {
      :sibling(seat) => 0 <= seat < siblings
      :hired => duty.task.hire is not none
    }
  }
}

spec fn adds_up(plan: Plan) -> Bool {
  help = plan.option.roster.sum(duty => {
    if duty.worker is :hired { Int(duty.task.hire else 0) } else { 0 }
  })

  plan.shares.sum() == plan.option.idea.cost + help
}

spec fn is_affordable(plan: Plan, seat: Int, offer: Offer) -> Bool {
  offer.answers.trips.get(plan.option.idea.place) is some(:fare(fare))
    and plan.shares[seat] >= 0
    and plan.shares[seat] + fare <= offer.answers.budget + offer.extra.money
}

spec fn is_doable(plan: Plan, seat: Int, offer: Offer) -> Bool {
  hours = hours_of(plan.option, seat)
  hours <= offer.answers.hours + offer.extra.hours and every duty in plan.option.roster {
    if duty.worker == :sibling(seat) {
      offer.answers.jobs.get(duty.task.job) is some(:yes | :maybe)
    }
  }
}

spec fn is_welcome(plan: Plan, offer: Offer) -> Bool {
  stance = offer.answers.dates.get(plan.option.date)
  (stance == :yes or (stance == :maybe and offer.extra.dates.has(plan.option.date)))
    and offer.answers.wishes.get(plan.option.idea.name) is some(:yes | :maybe)
}

// Nobody goes past the money or the hours that they first offered.
pub spec fn keeps_first_limits(plan: Plan, offers: [Offer]) -> Bool {
  plan.shares.size == offers.size and every seat, offer in offers {
    plan.shares[seat] + offer.answers.fare(plan.option.idea.place) <= offer.answers.budget
      and hours_worked(plan.option.roster, seat) <= offer.answers.hours
  }
}

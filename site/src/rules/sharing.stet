// Shares out a cost, and says when the shares may be shown. The plan and the real bills both go by
// these rules, and differ only in the `Means` that they pass. The lists are by seat.
import json { Json }
import ./answers { Offer, all_agree }
import ./options { Option }
import ./party { Money }
import ./roster { hours_worked }
import ./split { Payer, odd_dollar, split_in_two }

// A sibling's fare, and the most that they'll spend, travel included. For the plan, those come from
// their answers and any money that they conceded. In settling up they give both afresh, and can
// raise the limit by any amount, so it isn't Money.
pub data Means { fare: Money, limit: Size }

pub Means is Json

pub fn Means.room(self) -> Size { max(0, @limit - @fare) }

// Money past a budget only covers what the budgets can't, so that nobody stretches while somebody
// else has room to spare.
pub fn share_out(
  total: Size,
  means: [Means],
  option: Option,
  offers: [Offer],
  hourly_rate: Money,
) -> List<Int> {
  proved require means.size == offers.size and total <= means.sum(it => it.room())
  proved require every seat, offer in offers { means[seat].limit >= offer.answers.budget }
  claim covers_within_limits(result, total, means)
  claim are_fair(result, means, option, offers, hourly_rate)

  payers = List.filled_by(offers.size, seat => {
    fare = means[seat].fare
    credit = credit_for(option, offers, seat, fare, hourly_rate)
    Payer { room: max(0, offers[seat].answers.budget - fare), credit: credit.travel + credit.work }
  })

  stretchers =
    List.filled_by(offers.size, seat => { Payer { room: means[seat].room() - payers[seat].room } })

  split_in_two(total, payers, stretchers)
}

// They add up exactly, and none takes its owner past their limit.
pub spec fn covers_within_limits(shares: [Int], total: Int, means: [Means]) -> Bool {
  shares.size == means.size
    and shares.sum() == total
    and every seat, it in means { shares[seat] == 0 or 0 < shares[seat] <= it.limit - it.fare }
}

// While one sibling has some of their budget left, nobody goes past their own, and nobody who pays
// has given more. Money past a budget is drawn on evenly from those who have any left. An odd
// dollar goes to the earlier seat.
pub spec fn are_fair(
  shares: [Int],
  means: [Means],
  option: Option,
  offers: [Offer],
  hourly_rate: Money,
) -> Bool {
  shares.size == means.size == offers.size and every seat in 0..offers.size {
    every other in 0..offers.size {
      past = past_budget(shares[seat], means[seat], offers[seat])
      others_past = past_budget(shares[other], means[other], offers[other])
      given = shares[seat] + whole_credit(means, option, offers, seat, hourly_rate)
      others_given = shares[other] + whole_credit(means, option, offers, other, hourly_rate)
      (if shares[seat] > 0 and others_past < 0 {
        past <= 0 and given <= others_given + odd_dollar(seat, other)
      })
        and (if past > 0 and shares[other] + means[other].fare < means[other].limit {
          past <= others_past + odd_dollar(seat, other)
        })
    }
  }
}

// How far a share goes past what the fare leaves of a budget. It's negative if there's some left.
spec fn past_budget(share: Int, means: Means, offer: Offer) -> Int {
  share - max(0, offer.answers.budget - means.fare)
}

// What a sibling counts as having given before they pay a share.
pub data Credit { travel: Size, work: Size }

pub fn credit_for(
  option: Option,
  offers: [Offer],
  seat: Int,
  fare: Money,
  hourly_rate: Money,
) -> Credit {
  claim result.travel == travel_credit(offers, fare)
  claim result.work == work_credit(option, offers, seat, hourly_rate)

  wages = hours_worked(option.roster, seat) * hourly_rate
  Credit {
    travel: if all_agree(offers, :count_travel) { fare } else { 0 },
    work: if all_agree(offers, :count_work) { wages } else { 0 },
  }
}

pub spec fn whole_credit(
  means: [Means],
  option: Option,
  offers: [Offer],
  seat: Int,
  hourly_rate: Money,
) -> Int {
  travel_credit(offers, means[seat].fare) + work_credit(option, offers, seat, hourly_rate)
}

pub spec fn travel_credit(offers: [Offer], fare: Int) -> Int {
  is_agreed = every offer in offers { offer.answers.votes.get(:count_travel) == true }
  if is_agreed { fare } else { 0 }
}

pub spec fn work_credit(option: Option, offers: [Offer], seat: Int, hourly_rate: Money) -> Int {
  is_agreed = every offer in offers { offer.answers.votes.get(:count_work) == true }
  if is_agreed { hours_of(option, seat) * hourly_rate } else { 0 }
}

pub spec fn hours_of(option: Option, seat: Int) -> Int {
  option.roster.sum(duty => if duty.worker == :sibling(seat) { Int(duty.task.hours) } else { 0 })
}

// A share that's reached a budget would give it away, however high its owner's limit, and shares
// that count travel would differ by the fares. So then they stay private, even if everybody voted
// to show them.
pub fn may_show(shares: [Int], means: [Means], offers: [Offer]) -> Bool {
  require shares.size == means.size == offers.size
  claim result == are_safe_to_show(shares, means, offers)

  for seat, offer in offers {
    if shares[seat] + means[seat].fare >= offer.answers.budget { return false }
  }

  all_agree(offers, :show_shares) and not all_agree(offers, :count_travel)
}

// Travel doesn't count, and everybody voted to show their share and has some of their budget left
// after both it and their fare. So none was held down, or took any money past a budget.
pub spec fn are_safe_to_show(shares: [Int], means: [Means], offers: [Offer]) -> Bool {
  (any offer in offers { offer.answers.votes.get(:count_travel) != true })
    and every seat, offer in offers {
      offer.answers.votes.get(:show_shares) == true
        and shares[seat] + means[seat].fare < offer.answers.budget
    }
}

// Shares that leave everybody some of their budget are the only fair ones, whatever the budgets.
pub proof fn only_fair_shares(
  total: Int,
  option: Option,
  hourly_rate: Money,
  of_a: [Int],
  a_means: [Means],
  a: [Offer],
  of_b: [Int],
  b_means: [Means],
  b: [Offer],
) {
  require covers_within_limits(of_a, total, a_means)
    and are_fair(of_a, a_means, option, a, hourly_rate)
  require covers_within_limits(of_b, total, b_means)
    and are_fair(of_b, b_means, option, b, hourly_rate)
  require a.size == b.size and every seat in 0..a.size {
    whole_credit(a_means, option, a, seat, hourly_rate)
      == whole_credit(b_means, option, b, seat, hourly_rate)
  }

  require every seat, share in of_a {
    past_budget(share, a_means[seat], a[seat]) < 0
      and past_budget(share, b_means[seat], b[seat]) < 0
  }

  claim of_a == of_b

  // The totals are the same, so if the shares differed, one would be higher and another lower.
  prove every i in 0..a.size {
    every j in 0..a.size { not (of_a[i] > of_b[i] and of_a[j] < of_b[j]) }
  }
}

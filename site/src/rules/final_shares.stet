// Shares out the real bills by the plan's rules and votes. The lists are by seat.
import json { Json }
import ./answers { Offer, all_agree }
import ./options { Option }
import ./party { Money }
import ./plan { credit_for, work_credit }
import ./split { Payer, odd_dollar, split_in_two }

// A sibling's real fare, and the most that they'll now spend, travel included. A limit can be
// raised by any amount, so it isn't Money.
pub data Means { fare: Money, limit: Size }

pub Means is Json

pub fn Means.room(self) -> Size { max(0, @limit - @fare) }

pub fn final_shares(
  total: Size,
  means: [Means],
  option: Option,
  offers: [Offer],
  hourly_rate: Money,
) -> List<Int> {
  proved require means.size == offers.size and total <= means.sum(it => it.room())
  proved require every seat, offer in offers { means[seat].limit >= offer.answers.budget }
  claim covers_within_limits(result, total, means)
  claim is_fair_at_last(result, means, option, offers, hourly_rate)

  counts_travel = all_agree(offers, :count_travel)
  payers = List.filled_by(offers.size, seat => {
    fare = means[seat].fare
    work = credit_for(option, offers, seat, hourly_rate).work
    Payer {
      room: max(0, offers[seat].answers.budget - fare),
      credit: if counts_travel { work + fare } else { work },
    }
  })

  stretchers =
    List.filled_by(offers.size, seat => { Payer { room: means[seat].room() - payers[seat].room } })

  split_in_two(total, payers, stretchers)
}

// They add up exactly, and none takes its owner past their limit.
pub spec fn covers_within_limits(shares: [Int], total: Int, means: [Means]) -> Bool {
  shares.size == means.size
    and shares.sum() == total
    and every seat, it in means { shares[seat] == 0 or 0 < shares[seat] <= it.limit - it.fare }
}

// While one sibling has some of their budget left, nobody goes past their own, and nobody who pays
// has given more. Money past a budget is drawn on evenly from those who have any left.
pub spec fn is_fair_at_last(
  shares: [Int],
  means: [Means],
  option: Option,
  offers: [Offer],
  hourly_rate: Money,
) -> Bool {
  shares.size == means.size == offers.size and every seat in 0..offers.size {
    every other in 0..offers.size {
      past = past_budget(shares[seat], means[seat], offers[seat])
      others_past = past_budget(shares[other], means[other], offers[other])
      given = shares[seat] + final_credit(means, option, offers, seat, hourly_rate)
      others_given = shares[other] + final_credit(means, option, offers, other, hourly_rate)
      (if shares[seat] > 0 and others_past < 0 {
        past <= 0 and given <= others_given + odd_dollar(seat, other)
      })
        and (if past > 0 and shares[other] + means[other].fare < means[other].limit {
          past <= others_past + odd_dollar(seat, other)
        })
    }
  }
}

// How far a share goes past what the real fare leaves of a budget. It's negative if there's some
// left.
spec fn past_budget(share: Int, means: Means, offer: Offer) -> Int {
  share - max(0, offer.answers.budget - means.fare)
}

spec fn final_credit(
  means: [Means],
  option: Option,
  offers: [Offer],
  seat: Int,
  hourly_rate: Money,
) -> Int {
  counts_travel = every offer in offers { offer.answers.votes.get(:count_travel) == true }
  travel = if counts_travel { Int(means[seat].fare) } else { 0 }
  travel + work_credit(option, offers, seat, hourly_rate)
}

// These are the terms on which planned shares are shown, with the real fares. They go by the first
// budgets, since a share that's reached one would give it away, however high its owner's limit.
pub fn may_show_final(shares: [Int], means: [Means], offers: [Offer]) -> Bool {
  require shares.size == means.size == offers.size
  claim result == is_safe_to_show_final(shares, means, offers)

  for seat, offer in offers {
    if shares[seat] + means[seat].fare >= offer.answers.budget { return false }
  }

  all_agree(offers, :show_shares) and not all_agree(offers, :count_travel)
}

pub spec fn is_safe_to_show_final(shares: [Int], means: [Means], offers: [Offer]) -> Bool {
  (any offer in offers { offer.answers.votes.get(:count_travel) != true })
    and every seat, offer in offers {
      offer.answers.votes.get(:show_shares) == true
        and shares[seat] + means[seat].fare < offer.answers.budget
    }
}

// Shares that leave everybody some of their budget are the only fair ones, if travel doesn't count.
pub proof fn only_fair_final_shares(
  total: Int,
  option: Option,
  hourly_rate: Money,
  of_a: [Int],
  a_means: [Means],
  a: [Offer],
  of_b: [Int],
  b_means: [Means],
  b: [Offer],
) {
  require covers_within_limits(of_a, total, a_means)
    and is_fair_at_last(of_a, a_means, option, a, hourly_rate)
  require covers_within_limits(of_b, total, b_means)
    and is_fair_at_last(of_b, b_means, option, b, hourly_rate)
  require a.size == b.size and every seat in 0..a.size {
    work_credit(option, a, seat, hourly_rate) == work_credit(option, b, seat, hourly_rate)
  }

  require is_safe_to_show_final(of_a, a_means, a) and is_safe_to_show_final(of_a, b_means, b)
  claim of_a == of_b

  // The totals are the same, so if the shares differed, one would be higher and another lower.
  prove every i in 0..a.size {
    every j in 0..a.size { not (of_a[i] > of_b[i] and of_a[j] < of_b[j]) }
  }
}

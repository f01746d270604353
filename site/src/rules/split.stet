// Splits a cost as evenly as people's limits allow. All money is in whole units, such as dollars.

pub data Payer {
  // The most that this person can be asked for.
  room: Size,
  // What they count as having given already, such as their fare or their work.
  credit: Size = 0,
}

// Deals the cost out a dollar at a time, like cards, so no rounding can lose or invent one.
pub fn split(cost: Size, payers: [Payer]) -> List<Int> {
  require cost <= payers.sum(payer => payer.room)
  claim result.size == payers.size and result.sum() == cost
  claim every i, payer in payers { 0 <= result[i] <= payer.room }
  claim is_even(result, payers)

  var shares = List.filled(payers.size, 0)
  for dealt in 0..cost {
    invariant shares.size == payers.size and shares.sum() == dealt

    next = next_to_pay(shares, payers) else panic("the payers have room for the whole cost")
    shares[next] += 1
  }

  shares
}

// Splits as much as `payers` have room for, and only the rest among `stretchers`. Those are the
// same people, with the room that each has past their budget.
pub fn split_in_two(cost: Size, payers: [Payer], stretchers: [Payer]) -> List<Int> {
  covered = min(cost, payers.sum(payer => payer.room))
  add_up(split(covered, payers), split(cost - covered, stretchers))
}

fn add_up(first: [Int], second: [Int]) -> List<Int> {
  require first.size == second.size
  claim result.size == first.size and result.sum() == first.sum() + second.sum()
  claim every i in 0..first.size { result[i] == first[i] + second[i] }

  var sums = List<Int>()
  for i in 0..first.size { sums.push(first[i] + second[i]) }
  sums
}

// Nobody who pays has given more than somebody who has room to spare, but for an odd dollar, which
// goes to whoever comes first.
pub spec fn is_even(shares: [Int], payers: [Payer]) -> Bool {
  every i, payer in payers {
    every j, other in payers {
      if shares[i] > 0 and shares[j] < other.room {
        payer.credit + shares[i] <= other.credit + shares[j] + odd_dollar(i, j)
      }
    }
  }
}

pub spec fn odd_dollar(payer: Int, other: Int) -> Int {
  if payer < other { 1 } else { 0 }
}

// Finds who has given the least, of those who have room. A tie goes to the first of them.
fn next_to_pay(shares: [Int], payers: [Payer]) -> Int? {
  require shares.size == payers.size

  with_room = List.filled_by(payers.size, i => i).filter(i => shares[i] < payers[i].room)
  with_room.min_by(i => payers[i].credit + shares[i])
}

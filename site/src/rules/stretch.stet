// Lists the ways in which a family could stretch to a celebration. The second round asks about all
// of them at once, since it can't know who'll say no.
import ./answers { Offer }
import ./options { can_join, first_room, hearts, room }
import ./party { Idea }
import ./roster { hire_cost, hours_worked, workable_rosters }

// What one way to hold a celebration takes beyond the first answers. The lists are by seat.
pub data Stretch {
  hearts: Int,
  // Anybody's money can close the gap, but a fare has to be met by its traveler.
  gap: Size,
  unmet_fares: List<Int>,
  overtime: List<Int>,
}

// Leaves out a way if another is as good, since a yes to that other is all that's needed.
pub fn least_stretches(ideas: [Idea], offers: [Offer]) -> List<Stretch> {
  var least = List<Stretch>()
  for idea in ideas {
    for stretch in stretches_to(idea, offers) {
      if least.any(other => other.is_as_good_as(stretch)) { continue }
      least.retain(other => not stretch.is_as_good_as(other))
      least.push(stretch)
    }
  }

  least
}

fn stretches_to(idea: Idea, offers: [Offer]) -> List<Stretch> {
  spare = offers.sum(offer => room(offer, idea)) - idea.cost
  if spare < 0 or not offers.all(offer => can_join(offer, idea)) { return [] }

  first_spare = offers.sum(offer => first_room(offer, idea)) - idea.cost
  love = hearts(idea, offers)
  unmet_fares = offers.map(it => max(0, Int(it.answers.fare(idea.place)) - it.answers.budget))
  affordable = workable_rosters(idea.tasks, offers).filter(roster => hire_cost(roster) <= spare)
  affordable.map(roster => Stretch {
    hearts: love,
    gap: max(0, hire_cost(roster) - first_spare),
    unmet_fares,
    overtime: List.filled_by(offers.size, seat => {
      max(0, hours_worked(roster, seat) - offers[seat].answers.hours)
    }),
  })
}

// It brings as many hearts, and takes no more of anything from anybody.
fn Stretch.is_as_good_as(self, other: Stretch) -> Bool {
  if @hearts < other.hearts or @gap > other.gap { return false }
  for seat, hours in @overtime {
    if hours > other.overtime[seat] or @unmet_fares[seat] > other.unmet_fares[seat] { return false }
  }

  true
}

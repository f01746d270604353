// Shares out a celebration's jobs. A sibling is known by their seat, which is their position in
// the party's list of names.
import ./answers { Offer }
import ./party { Task }

pub type Worker = sibling(seat: Int) | hired

pub data Duty { task: Task, worker: Worker }

pub fn hours_worked(roster: [Duty], seat: Int) -> Int {
  roster.sum(duty => if duty.worker == :sibling(seat) { Int(duty.task.hours) } else { 0 })
}

pub fn hire_cost(roster: [Duty]) -> Int {
  claim result == cost_of_help(roster)

  roster.sum(duty => if duty.worker is :hired { Int(duty.task.hire else 0) } else { 0 })
}

// The same sum for claims, where it can't overflow.
pub spec fn cost_of_help(roster: [Duty]) -> Int {
  roster.sum(duty => if duty.worker is :hired { Int(duty.task.hire else 0) } else { 0 })
}

// Every task goes to somebody who'd take it on, or to help that can be hired, and nobody works
// for longer than they offered.
pub spec fn is_workable(roster: [Duty], tasks: [Task], offers: [Offer]) -> Bool {
  roster.size == tasks.size
    and (every i, duty in roster { duty.task == tasks[i] and is_willing(duty, offers) })
    and (every seat, offer in offers { hours_worked(roster, seat) <= offer.hours() })
}

spec fn is_willing(duty: Duty, offers: [Offer]) -> Bool {
  match duty.worker {
    :sibling(seat) => 0 <= seat < offers.size and offers[seat].answers.on_job(duty.task.job) != :no
    :hired => duty.task.hire is not none
  }
}

spec fn is_homemade(roster: [Duty], offers: [Offer]) -> Bool {
  keeps_first_hours(roster, offers) and every duty in roster { duty.worker is :sibling(_) }
}

pub spec fn keeps_first_hours(roster: [Duty], offers: [Offer]) -> Bool {
  every seat, offer in offers { hours_worked(roster, seat) <= offer.answers.hours }
}

// The order in which rosters are preferred, lowest first. `burden` works it out.
pub spec fn rank(roster: [Duty], offers: [Offer]) -> (Int, Int, Int, Int, Int, [Int]) {
  (
    overtime_in(roster, offers),
    cost_of_help(roster),
    roster.count(duty => duty.worker == :hired),
    roster.count(duty => is_chore(duty, offers)),
    range_list(0, offers.size).sum(seat => hours_worked(roster, seat) * hours_worked(roster, seat)),
    roster.map(duty => if duty.worker is :sibling(seat) { seat } else { offers.size }),
  )
}

spec fn overtime_in(roster: [Duty], offers: [Offer]) -> Int {
  claim result >= 0 and (result == 0) == keeps_first_hours(roster, offers)

  range_list(0, offers.size).sum(seat => {
    max(0, hours_worked(roster, seat) - offers[seat].answers.hours)
  })
}

spec fn is_chore(duty: Duty, offers: [Offer]) -> Bool {
  duty.worker is :sibling(seat) and offers.get(seat)?.answers.jobs.get(duty.task.job) != :yes
}

// Finds the best way to get the tasks done while spending no more than `spare` on hired help.
pub fn best_roster(tasks: [Task], offers: [Offer], spare: Int) -> List<Duty>? {
  claim if result is some(roster) {
    is_workable(roster, tasks, offers) and cost_of_help(roster) <= spare
  }

  claim every roster: List<Duty> {
    if is_workable(roster, tasks, offers) and cost_of_help(roster) <= spare { result is not none }
  }

  claim every other: List<Duty> {
    if is_workable(other, tasks, offers) and cost_of_help(other) <= spare {
      result is some(roster) and not (rank(other, offers) < rank(roster, offers))
    }
  }

  // Nothing is hired out, and nobody works past their first hours, if the family can do without.
  claim every other: List<Duty> {
    if is_workable(other, tasks, offers) and is_homemade(other, offers) and spare >= 0 {
      result is some(roster) and is_homemade(roster, offers)
    }
  }

  affordable = workable_rosters(tasks, offers).filter(roster => hire_cost(roster) <= spare)
  affordable.min_by(roster => burden(roster, offers))
}

// Lists every workable roster, by giving out one task at a time in each way that's open.
pub fn workable_rosters(tasks: [Task], offers: [Offer]) -> List<List<Duty>> {
  claim every roster in result { is_workable(roster, tasks, offers) }
  claim every roster: List<Duty> {
    if is_workable(roster, tasks, offers) { result.has(roster) }
  }

  var rosters: List<List<Duty>> = [[]]
  for done in 0..tasks.size {
    // The list has only workable rosters for the tasks so far.
    invariant every roster in rosters { is_workable(roster, tasks[..done], offers) }

    // And it has all of them.
    invariant every roster: List<Duty> {
      if is_workable(roster, tasks[..done], offers) { rosters.has(roster) }
    }

    spec shorter = rosters
    rosters = rosters.flat_map(roster => with_next_task(roster, tasks[..done + 1], offers))

    // None is missed, since a workable roster is still workable without its last duty.
    prove every roster: List<Duty> {
      if is_workable(roster, tasks[..done + 1], offers) { rosters.has(roster) }
    } by {
      prove can_add(roster[..done], roster[done], offers)
      prove any it in shorter { it == roster[..done] }
      prove every it in shorter {
        if it == roster[..done] { rosters.has(roster) }
      } by {
        prove every longer in with_next_task(it, tasks[..done + 1], offers) { rosters.has(longer) }
      }
    }
  }

  rosters
}

// Lists the ways to add the last of the tasks to a roster that covers the others.
fn with_next_task(roster: [Duty], tasks: [Task], offers: [Offer]) -> List<List<Duty>> {
  proved require tasks.size > 0 and is_workable(roster, tasks[..tasks.size - 1], offers)
  claim every longer in result { is_workable(longer, tasks, offers) }
  claim every duty: Duty {
    if duty.task == tasks[roster.size] and can_add(roster, duty, offers) {
      any it in result { it == roster + [duty] }
    }
  }

  task = tasks[roster.size]
  var rosters = List<List<Duty>>()
  for seat, offer in offers {
    invariant every duty: Duty {
      if duty.task == task
          and duty.worker is :sibling(earlier)
          and earlier < seat
          and can_add(roster, duty, offers) {
        any it in rosters { it == roster + [duty] }
      }
    }

    has_time = hours_worked(roster, seat) + task.hours <= offer.hours()
    if has_time and offer.answers.on_job(task.job) != :no {
      rosters.push(roster.list() + [Duty { task, worker: :sibling(seat) }])
    }
  }

  if task.hire is not none {
    rosters.push(roster.list() + [Duty { task, worker: :hired }])
  }

  rosters
}

// The duty's worker would take it on, and has time for it beside their others.
spec fn can_add(roster: [Duty], duty: Duty, offers: [Offer]) -> Bool {
  is_willing(duty, offers)
    and if duty.worker is :sibling(seat) {
      hours_worked(roster, seat) + duty.task.hours <= offers[seat].hours()
    }
}

// What a roster asks of the family, with what matters most first: hours beyond anybody's first
// answer, money for hired help, jobs that are hired out (which may cost nothing), jobs that aren't
// done gladly, and then how lopsided the work is. A tie goes to the earlier seats, job by job.
fn burden(roster: [Duty], offers: [Offer]) -> (Int, Int, Int, Int, Int, List<Int>) {
  claim result == rank(roster, offers)

  var overtime = 0, lopsidedness = 0
  for seat, offer in offers {
    hours = hours_worked(roster, seat)
    overtime += max(0, hours - offer.answers.hours)
    lopsidedness += hours * hours
  }

  chores = roster.count(duty => {
    duty.worker is :sibling(seat) and offers[seat].answers.on_job(duty.task.job) != :yes
  })

  hired = roster.count(duty => duty.worker is :hired)
  seats = roster.map(duty => if duty.worker is :sibling(seat) { seat } else { offers.size })
  (overtime, hire_cost(roster), hired, chores, lopsidedness, seats)
}

pub spec fn offer_the_same_work(a: [Offer], b: [Offer], tasks: [Task]) -> Bool {
  a.size == b.size and every seat in 0..a.size {
    a[seat].answers.hours == b[seat].answers.hours and every task in tasks {
      a[seat].answers.jobs.get(task.job) == b[seat].answers.jobs.get(task.job)
    }
  }
}

// A roster's rank depends on no answer but the hours, and the stances on its own jobs.
pub proof fn same_rank(roster: [Duty], tasks: [Task], a: [Offer], b: [Offer]) {
  require offer_the_same_work(a, b, tasks) and is_workable(roster, tasks, a)
  claim rank(roster, a) == rank(roster, b)
}

pub proof fn no_ties(roster: [Duty], other: [Duty], tasks: [Task], offers: [Offer]) {
  require is_workable(roster, tasks, offers) and is_workable(other, tasks, offers)
  require not (rank(roster, offers) < rank(other, offers))
  require not (rank(other, offers) < rank(roster, offers))
  claim roster == other
}

import ./answers { Concession }
import ./helpers { easygoing, offers_of, party_with }
import ./party { Hours }

const cake = Task { job: :cake, hours: 3, hire: 60 }
const cooking = Task { job: :cooking, hours: 5, hire: 250 }
const toast = Task { job: :toast, hours: 2 }

fn with_hours(hours: [Hours]) -> List<Offer> {
  offers_of(hours.map(it => easygoing(party_with([]), 0, hours: it)))
}

fn workers(tasks: [Task], offers: [Offer], spare: Int = 1000) -> List<Worker>? {
  (try best_roster(tasks, offers, spare)).map(duty => duty.worker)
}

test "the work is spread out" {
  expect workers([cake, cooking, toast], with_hours([10, 10, 10]))
    == [Worker.sibling(0), Worker.sibling(1), Worker.sibling(2)]
}

test "a job goes to somebody who'd do it gladly" {
  var offers = with_hours([10, 10, 10])
  offers[2].answers.jobs[:cake] = :yes
  expect workers([cake], offers) == [Worker.sibling(2)]
}

test "a short job doesn't take the only person who has time for a long one" {
  expect workers([cake, cooking], with_hours([5, 3])) == [Worker.sibling(1), Worker.sibling(0)]
}

test "when hours run short, the cheapest help is hired" {
  expect workers([cake, cooking], with_hours([5, 0])) == [Worker.hired, Worker.sibling(0)]
  expect workers([cake, cooking], with_hours([5, 0]), spare: 60) is not none
  expect workers([cake, cooking], with_hours([5, 0]), spare: 59) is none
}

test "a job isn't hired out while the family can cover it, even if the help costs nothing" {
  free_cake = Task { ..cake, hire: 0 }
  expect workers([free_cake], with_hours([0, 3])) == [Worker.sibling(1)]
  expect workers([free_cake], with_hours([0, 2])) == [Worker.hired]
}

test "a job that can't be hired needs a volunteer" {
  var offers = with_hours([10, 1])
  offers[0].answers.jobs[:toast] = :no
  expect workers([toast], offers) is none
}

test "conceded hours are used only if the help can't be paid for" {
  var offers = with_hours([1])
  offers[0].extra = Concession { hours: 2 }
  expect workers([cake], offers, spare: 60) == [Worker.hired]
  expect workers([cake], offers, spare: 59) == [Worker.sibling(0)]
}

test "a celebration with no jobs needs nobody" {
  expect best_roster([], with_hours([0]), 0) == List<Duty>()
}

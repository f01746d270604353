import time { Date }
import ./party { Idea, Money, Party, Task }

pub fn june(day: Int) -> Date { Date.of(2027, 6, day) else panic("June has 30 days") }

pub fn idea(name: Str, cost: Money, tasks: List<Task> = [], place: Str = "Home") -> Idea {
  Idea { name, picture: :cake, place, cost, tasks }
}

// Four siblings, with a choice of the 5th, 12th and 19th for an anniversary on the 14th.
pub fn party_with(ideas: List<Idea>) -> Party {
  Party {
    parents: "Rose and Walter",
    anniversary: june(14),
    siblings: ["Ann", "Ben", "Cy", "Di"],
    dates: [june(5), june(12), june(19)],
    ideas,
  }
}

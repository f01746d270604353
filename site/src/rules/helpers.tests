import time { Date }
import ./answers { Answers, Offer, Proposal, Stance, Trip }
import ./bills { Amount, Bill }
import ./gathering { Gathering }
import ./party { Hours, Idea, Job, Money, Party, Task }

pub fn june(day: Int) -> Date { Date.of(2027, 6, day) else panic("June has 30 days") }

pub fn idea(name: Str, cost: Money, tasks: List<Task> = [], place: Str = "Home") -> Idea {
  Idea { name, picture: :cake, place, cost, tasks }
}

// Four siblings, with a choice of the 5th, 12th and 19th for an anniversary on the 14th.
pub fn party_with(ideas: List<Idea>) -> Party {
  Party {
    parents: "Rose and Walter",
    anniversary: june(14),
    siblings: ["Ann", "Ben", "Cy", "Di"],
    dates: [june(5), june(12), june(19)],
    ideas,
  }
}

// Somebody who lives at home, is free on every date, will do any job, finds every idea fine, and
// votes for nothing.
pub fn easygoing(party: Party, budget: Money, hours: Hours = 10) -> Answers {
  Answers {
    budget,
    hours,
    wishes: Map.of(party.ideas, it => (it.name, Stance.maybe)),
    dates: Map.of(party.dates, date => (date, Stance.yes)),
    trips: Map.of(party.places(), place => (place, Trip.fare(0))),
    jobs: Map.of(Job.all, job => (job, Stance.maybe)),
    votes: Map.of(Proposal.all, proposal => (proposal, false)),
  }
}

// A gathering whose interviews can begin.
pub fn with_words(party: Party, locks: [Text]) -> Gathering {
  var gathering = Gathering(party)
  for seat, lock in locks { expect gathering.choose_word(seat, lock) }
  gathering
}

pub fn offers_of(answers: [Answers]) -> List<Offer> { answers.map(it => Offer { answers: it }) }

// The kitty paid it, unless a sibling is named.
pub fn bill(description: Str, amount: Amount, payer: Str? = none) -> Bill {
  Bill { description, amount, paid_by: if payer is some(name) { :sibling(name) } else { :kitty } }
}

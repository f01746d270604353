import time { Date }
import ./answers { Answers, Offer, Proposal, Stance, Trip }
import ./bills { Amount, Bill }
import ./gathering { Gathering }
import ./ideas { usual_ideas }
import ./party { Hours, Idea, Job, Money, Party, Task, saturdays_around }
import ./seat { lock_for }

pub fn june(day: Int) -> Date { Date.of(2027, 6, day) else panic("June has 30 days") }

pub fn idea(name: Str, cost: Money, tasks: List<Task> = [], place: Str = "Home") -> Idea {
  Idea { name, picture: :cake, place, cost, tasks }
}

// Four siblings, with a choice of the 5th, 12th and 19th for an anniversary on the 14th.
pub fn party_with(ideas: List<Idea>) -> Party {
  Party {
    parents: "Rose and Walter",
    anniversary: june(14),
    siblings: ["Ann", "Ben", "Cy", "Di"],
    dates: [june(5), june(12), june(19)],
    ideas,
  }
}

// Somebody who lives at home, is free on every date, will do any job, finds every idea fine, and
// votes for nothing.
pub fn easygoing(party: Party, budget: Money, hours: Hours = 10) -> Answers {
  Answers {
    budget,
    hours,
    wishes: Map.of(party.ideas, it => (it.name, Stance.maybe)),
    dates: Map.of(party.dates, date => (date, Stance.yes)),
    trips: Map.of(party.places(), place => (place, Trip.fare(0))),
    jobs: Map.of(Job.all, job => (job, Stance.maybe)),
    votes: Map.of(Proposal.all, proposal => (proposal, false)),
  }
}

// A gathering whose interviews can begin.
pub fn with_words(party: Party, locks: [Text]) -> Gathering {
  var gathering = Gathering(party)
  for seat, lock in locks { expect gathering.choose_word(seat, lock) }
  gathering
}

pub fn offers_of(answers: [Answers]) -> List<Offer> { answers.map(it => Offer { answers: it }) }

// The kitty paid it, unless a sibling is named.
pub fn bill(description: Str, amount: Amount, payer: Str? = none) -> Bill {
  Bill { description, amount, paid_by: if payer is some(name) { :sibling(name) } else { :kitty } }
}

pub fn every_order() -> List<List<Int>> {
  var orders: List<List<Int>> = [[]]
  for _ in 0..4 {
    orders = orders.flat_map(order => {
      [0, 1, 2, 3].filter(seat => not order.has(seat)).map(seat => order + [seat])
    })
  }

  orders
}

// Ann, Ben, Cy and Di, with the usual celebrations and an anniversary on June 14, 2044.
pub fn usual_party() -> Party {
  anniversary = Date.of(2044, 6, 14) else panic("that's a date")
  Party { ..party_with(usual_ideas), anniversary, dates: saturdays_around(anniversary, june(1)) }
}

// Siblings who have 20 hours each, love the garden party, and vote yes only to what's `agreed`.
pub fn garden_lovers(
  budgets: [Money] = [2000, 2000, 2000, 2000],
  agreed: [Proposal] = [],
) -> List<Answers> {
  budgets.map(budget => {
    var answers = easygoing(usual_party(), budget, hours: 20)
    answers.wishes["Garden party"] = :yes
    for proposal in agreed { answers.votes[proposal] = true }
    answers
  })
}

// Garden lovers of whom only Cy has a budget that can hold a share down.
pub fn cy_at_240() -> List<Answers> { garden_lovers(budgets: [2000, 2000, 240, 2000]) }

// They love the dinner as much as the garden party, and none will do the `refused` jobs.
pub fn torn_between_two(refused: [Job]) -> List<Answers> {
  var family = cy_at_240()
  for edit answers in family {
    answers.wishes["Dinner in a private room"] = :yes
    for job in refused { answers.jobs[job] = :no }
  }

  family
}

// As in the page tests, everybody's word is their name, with an "!".
pub fn lock_at(gathering: Gathering, seat: Int) -> Text {
  lock_for("{gathering.party.siblings[seat]}!")
}

// Takes everybody through to a plan, with a yes to whatever the second round asks.
pub fn make_plan(edit gathering: Gathering, answers: [Answers]) {
  for seat in 0..answers.size { _ = gathering.choose_word(seat, lock_at(gathering, seat)) }
  for seat, it in answers { expect gathering.answer(seat, lock_at(gathering, seat), it) }
  for seat in 0..answers.size {
    some(:request(asked)) = gathering.open(seat, lock_at(gathering, seat)) else break
    expect gathering.reply(seat, lock_at(gathering, seat), asked)
  }
}

pub fn planned(answers: [Answers], bills: [Bill] = []) -> Gathering {
  var gathering = Gathering(usual_party())
  make_plan(edit gathering, answers)
  if not bills.is_empty() { expect gathering.set_bills(bills) }
  gathering
}

pub fn food_and_flowers() -> List<Bill> {
  [bill("Food", 640, payer: "Ann"), bill("Flowers", 400, payer: "Di")]
}

pub fn seal_as_they_stand(edit gathering: Gathering) {
  for seat in 0..4 {
    lock = lock_at(gathering, seat)
    some(:form(form)) = gathering.open_kitty(seat, lock) else panic("the turns are open")
    expect gathering.seal_figures(seat, lock, form.figures)
  }
}

// The garden lovers, with two bills.
pub fn settling(has_result: Bool) -> Gathering {
  var gathering = planned(garden_lovers(), bills: food_and_flowers())
  if has_result { seal_as_they_stand(edit gathering) }
  gathering
}

import ./helpers { easygoing, idea, june, offers_of, party_with }
import ./party { Task }

const nothing = Concession {}

fn family(tasks: List<Task> = []) -> Party {
  party_with([idea("Cabin", 1000, tasks: tasks, place: "Lake"), idea("Tea", 800)])
}

// Siblings with these budgets, who'd all love the cabin.
fn siblings(budgets: [Money], hours: Hours = 10) -> List<Answers> {
  budgets.map(budget => {
    var answers = easygoing(family(), budget, hours: hours)
    answers.wishes["Cabin"] = :yes
    answers
  })
}

fn money(amounts: [Money]) -> List<Concession> { amounts.map(it => Concession { money: it }) }

fn decided(answers: [Answers], given: [Concession]) -> (Text, List<Int>)? {
  offers = List.filled_by(4, seat => Offer { answers: answers[seat], extra: given[seat] })
  plan = try decide(family(), offers, :to_share)
  (plan.option.idea.name, plan.shares)
}

test "there's no second round if the favorite fits, or is far out of reach" {
  expect requests(family(), siblings([250, 250, 250, 250])) is none
  expect requests(family(), siblings([210, 210, 210, 210])) is none
}

test "nobody is asked to stretch for an idea that's no better loved" {
  expect requests(family(), List.filled(4, easygoing(family(), 240))) is none
}

test "nobody is asked to take back a no" {
  var answers = siblings([240, 240, 240, 240])
  answers[0].wishes["Cabin"] = :no
  expect requests(family(), answers) is none
}

test "each is asked for the gap, rounded up, or else 15% of their budget" {
  expect requests(family(), siblings([100, 200, 300, 358])) == money([15, 30, 45, 45])
}

test "a fare that's just over a budget is asked of that sibling alone" {
  var answers = siblings([100, 500, 500, 500])
  answers[0].trips["Lake"] = :fare(108)
  expect requests(family(), answers) == money([10, 0, 0, 0])
}

test "dates are asked about only if none is firm, and only if nobody refused them" {
  var answers = siblings([250, 250, 250, 250])
  answers[0].dates[june(5)] = :maybe
  answers[1].dates[june(12)] = :maybe
  answers[2].dates[june(12)] = :no
  expect requests(family(), answers) is none

  answers[3].dates[june(19)] = :maybe
  expect requests(family(), answers)
    == [Concession { dates: [june(5)] }, nothing, nothing, Concession { dates: [june(19)] }]
}

test "hours are asked for beside money, if either would do" {
  party = family(tasks: [Task { job: :cake, hours: 3, hire: 20 }])
  var answers = siblings([250, 250, 250, 250], hours: 0)
  answers[2].hours = 2
  some_money = Concession { money: 20 }
  expect requests(party, answers)
    == [some_money, some_money, Concession { money: 20, hours: 1 }, some_money]
}

test "an hour is asked of everybody who could give it, so that one no needn't sink the plan" {
  party = family(tasks: [Task { job: :slideshow, hours: 4 }])
  var answers = siblings([250, 250, 250, 250], hours: 3)
  answers[2].jobs[:slideshow] = :no
  an_hour = Concession { hours: 1 }
  expect requests(party, answers) == [an_hour, an_hour, nothing, an_hour]
}

// Ann is $8 short of her fare to the cabin, and Ben is $3 short of his to the tea.
test "what the next best needs is asked for too, in case the favorite is refused" {
  var answers = siblings([100, 100, 900, 900])
  answers[0].trips["Lake"] = :fare(108)
  answers[1].trips["Home"] = :fare(103)
  expect decided(answers, money([0, 0, 0, 0])) is none
  expect decided(answers, money([0, 5, 0, 0])) == ("Tea", [100, 0, 350, 350])
  expect requests(family(), answers) == money([10, 5, 0, 0])
}

test "nobody is asked for hours that would save no money" {
  party = family(tasks: [Task { job: :cake, hours: 3 }])
  var answers = siblings([245, 245, 245, 245], hours: 2)
  answers[0].hours = 3
  expect requests(party, answers) == money([20, 20, 20, 20])
}

test "nobody is asked for more toward a dearer idea that's no better loved" {
  party = party_with([idea("Cabin", 880), idea("Tea", 810)])
  expect requests(party, List.filled(4, easygoing(party, 200))) == money([10, 10, 10, 10])
}

test "one yes can be enough" {
  answers = siblings([100, 200, 300, 358])
  expect decided(answers, money([0, 0, 0, 45])) == ("Cabin", [100, 200, 300, 400])
}

test "a yes that isn't enough costs nothing" {
  answers = siblings([100, 200, 300, 358])
  expect decided(answers, money([15, 0, 0, 0])) == ("Tea", [100, 200, 250, 250])
}

test "a conceded date lapses if another suits everybody" {
  var answers = siblings([250, 250, 250, 250])
  answers[0].dates[june(12)] = :maybe
  var offers = offers_of(answers)
  offers[0].extra = Concession { dates: [june(12)] }
  expect decide(family(), offers, :to_share)?.option.date == june(19)
}

test "work still counts in a plan that took a concession" {
  party = family(tasks: [Task { job: :toast, hours: 2 }])
  var offers = offers_of(siblings([500, 500, 500, 500], hours: 0))
  for edit offer in offers { offer.answers.votes[:count_work] = true }
  offers[1].extra = Concession { hours: 2 }
  expect decide(party, offers, :to_share)?.shares == [260, 220, 260, 260]
}

test "there's no plan if nothing fits" {
  expect decide(family(), offers_of(siblings([100, 100, 100, 100])), :to_share) is none
}

test "of two that both need a concession, the one with less to share is chosen" {
  lunch = idea("Lunch", 810, tasks: [Task { job: :cake, hours: 3, hire: 40 }])
  party = party_with([lunch, idea("Tea", 830)])
  offer = Offer { answers: easygoing(party, 200, hours: 0), extra: Concession { money: 30 } }
  expect decide(party, List.filled(4, offer), :to_share)?.option.idea.name == "Tea"
}

test "a celebration that needs no concession wins a tie, even against one with less to share" {
  party =
    party_with([idea("Lunch", 100, tasks: [Task { job: :toast, hours: 2 }]), idea("Tea", 700)])
  offer = Offer { answers: easygoing(party, 200, hours: 0), extra: Concession { hours: 2 } }
  expect decide(party, List.filled(4, offer), :to_share)?.option.idea.name == "Tea"
}

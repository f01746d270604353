import time { Date }
import ./answers { Answers }
import ./helpers { easygoing, idea, june, offers_of, party_with }
import ./party { Task }

fn family() -> Party {
  party_with([idea("Dinner", 400), idea("Cabin", 400, place: "Lake"), idea("Tea", 40)])
}

// Four siblings who have $100 each, and would all love the given idea.
fn loving(name: Str) -> List<Answers> {
  var answers = easygoing(family(), 100)
  answers.wishes[name] = :yes
  List.filled(4, answers)
}

fn chosen(answers: [Answers]) -> Text? { best_option(family(), offers_of(answers))?.idea.name }

fn chosen_date(answers: [Answers]) -> Date? { best_option(family(), offers_of(answers))?.date }

test "the most loved idea is chosen if the money reaches, to the dollar" {
  var answers = loving("Dinner")
  expect chosen(answers) == "Dinner"
  answers[3].budget = 99
  expect chosen(answers) == "Tea"
}

test "of ideas that are loved equally, the cheaper is chosen" {
  var answers = loving("Dinner")
  for edit it in answers { it.wishes["Tea"] = :yes }
  expect chosen(answers) == "Tea"
}

test "one sibling can rule out an idea that the others love" {
  var answers = loving("Dinner")
  answers[1].wishes["Dinner"] = :no
  expect chosen(answers) == "Tea"
}

test "a fare comes out of the traveler's budget" {
  var answers = loving("Cabin")
  answers[0].trips["Lake"] = :fare(30)
  expect chosen(answers) == "Tea"
  answers[2].budget = 130
  expect chosen(answers) == "Cabin"
}

test "nobody is sent somewhere that they can't reach or can't pay to reach" {
  var answers = loving("Cabin")
  answers[2].budget = 5000
  answers[0].trips["Lake"] = :fare(100)
  expect chosen(answers) == "Cabin"
  answers[0].trips["Lake"] = :fare(101)
  expect chosen(answers) == "Tea"
  answers[0].trips["Lake"] = :too_far
  expect chosen(answers) == "Tea"
}

test "the date is the nearest to the anniversary that's a firm yes for all" {
  var answers = loving("Dinner")
  expect chosen_date(answers) == june(12)
  answers[0].dates[june(12)] = :maybe
  expect chosen_date(answers) == june(19)
  answers[1].dates[june(19)] = :no
  expect chosen_date(answers) == june(5)
  answers[2].dates[june(5)] = :no
  expect chosen_date(answers) is none
}

test "hired help is part of the cost" {
  party = party_with([idea("Lunch", 340, tasks: [Task { job: :cake, hours: 3, hire: 60 }])])
  busy = offers_of(List.filled(4, easygoing(party, 100, hours: 0)))
  expect best_option(party, busy)?.cost() == 400
  expect best_option(party, offers_of(List.filled(4, easygoing(party, 99, hours: 0)))) is none
}

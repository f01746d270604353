import ./helpers { idea, june, party_with }
import ./ideas { usual_ideas }

fn with_names(siblings: List<Text>) -> Party {
  Party { ..party_with(usual_ideas), siblings }.tidied()
}

test "names are trimmed and sorted, and blank ones are dropped" {
  expect with_names([" di", "", "Cy ", "ann", "  ", "Ben"]).siblings == ["ann", "Ben", "Cy", "di"]
}

test "names with accents are in alphabetical order too, however they were typed in" {
  names: List<Text> = ["Émile", "Eva", "Łukasz", "Rene", "René", "Zoe"]
  expect with_names(each(names, names.reversed())).siblings == names
}

test "a party needs parents, three to six different names, a date and an idea" {
  party = party_with(usual_ideas)
  expect party.problem() is none
  expect with_names(["A", "B", "C"]).problem() is none
  expect with_names(["A", "B", "C", "D", "E", "F"]).problem() is none

  expect with_names(["A", "B", " "]).problem() == "Name from 3 to 6 siblings."
  expect with_names(["A", "B", "C", "D", "E", "F", "G"]).problem() == "Name from 3 to 6 siblings."
  expect with_names(["Zoë", "B", "ZOË"]).problem()
    == "Two siblings have the same name. Add an initial to one."
  expect Party { ..party, parents: " " }.tidied().problem() == "Say whose anniversary it is."
  expect Party { ..party, dates: [] }.problem() == "Add at least one date."
  expect Party { ..party, ideas: [] }.problem() == "Add at least one celebration."
}

test "each place and job is asked about once" {
  party = party_with([
    idea("Tea", 10, tasks: [Task { job: :toast, hours: 1 }]),
    idea("Swim", 10, place: "Lake"),
    idea("Lunch", 10, tasks: [Task { job: :toast, hours: 2 }, Task { job: :cake, hours: 2 }]),
  ])
  expect party.places() == ["Home", "Lake"]
  expect party.jobs() == [Job.cake, Job.toast]
}

test "the usual ideas are ones that a family could have entered" {
  for i, usual in usual_ideas { expect usual.problem(usual_ideas[..i]) is none }
}

test "an idea needs a name of its own, a place and no more than five jobs" {
  six_tasks = Job.all[..6].map(job => Task { job, hours: 1 })
  expect idea("", 10).problem([]) == "Give it a name."
  expect idea("tea", 10).problem([idea("Tea", 20)]) == "Another has that name."
  expect idea("Tea", 10, place: "").problem([]) == "Say where it is."
  expect idea("Tea", 10, tasks: six_tasks).problem([]) == "Choose up to 5 jobs."
}

test "the suggested dates are the nearest Saturdays that are still to come" {
  expect saturdays_around(june(14), june(1)) == [june(5), june(12), june(19), june(26)]
  expect saturdays_around(june(14), june(12)) == [june(12), june(19), june(26)]
  expect saturdays_around(june(1), june(30)) == []
}

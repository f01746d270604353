import ./helpers { easygoing, idea, june, party_with }
import ./party { Task }

fn family() -> Party {
  party_with([
    idea("Tea", 40, tasks: [Task { job: :cake, hours: 2 }]),
    idea("Swim", 0, place: "Lake"),
  ])
}

fn steps_with_blanks(draft: Draft, party: Party) -> List<Step> {
  Step.all.filter(step => draft.problem(party, step) is not none)
}

test "a new draft assumes nothing" {
  draft = Draft(family(), none)
  expect steps_with_blanks(draft, family()) == Step.all[..6]
  expect draft.finished() is none
}

test "earlier answers come back unchanged" {
  var answers = easygoing(family(), 250, hours: 7)
  answers.trips["Home"] = :fare(35)
  answers.trips["Lake"] = :too_far
  draft = Draft(family(), answers)
  expect steps_with_blanks(draft, family()) == []
  expect draft.finished() == answers
}

test "after the setup changes, only what's new has to be answered" {
  var party = family()
  draft = Draft(party, easygoing(party, 250))
  party.dates.push(june(26))
  expect steps_with_blanks(draft, party) == [Step.dates]
}

test "a place that's too far stays so, even with a fare typed in" {
  expect Journey { place: "Lake", fare: 20, is_too_far: true }.trip() == :too_far
}

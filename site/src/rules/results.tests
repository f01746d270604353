import ./answers { Answers, Concession }
import ./helpers { easygoing, idea, offers_of, party_with }
import ./second_round { decide }

const cooking = Task { job: :cooking, hours: 4 }

fn family() -> Party {
  party_with([idea("Lunch", 800, tasks: [cooking]), idea("Ball", 9000), idea("Tea", 900)])
}

// Ben cooks and has a fare of $40. Everybody votes to count his work and to show the shares.
fn siblings() -> List<Answers> {
  var answers = List.filled(4, easygoing(family(), 500))
  answers[1].jobs[:cooking] = :yes
  answers[1].trips["Home"] = :fare(40)
  for edit it in answers {
    it.votes[:show_shares] = true
    it.votes[:count_work] = true
  }

  answers
}

fn plan_for(answers: [Answers]) -> Plan {
  decide(family(), offers_of(answers), :to_share) else panic("the lunch fits")
}

fn announced(answers: [Answers]) -> Announcement {
  announce(family(), plan_for(answers), offers_of(answers))
}

test "the shares are shown only if everybody agrees" {
  var answers = siblings()
  expect announced(answers).shares == [220, 140, 220, 220]
  answers[2].votes[:show_shares] = false
  expect announced(answers).shares is none
}

test "the shares stay private if one of them is at a limit" {
  var answers = siblings()
  answers[1].budget = 181
  expect announced(answers).shares == [220, 140, 220, 220]
  answers[1].budget = 180
  expect announced(answers).shares is none
}

test "the announcement lists the ideas that fit" {
  expect announced(siblings()).within_reach == ["Lunch", "Tea"]
}

test "an idea that would need a concession isn't said to fit" {
  var offers = offers_of(List.filled(4, easygoing(family(), 220)))
  offers[0].extra = Concession { money: 30 }
  plan = decide(family(), offers, :to_share) else panic("the lunch fits")
  expect announce(family(), plan, offers).within_reach == ["Lunch"]
}

test "an envelope has its owner's part" {
  expect envelope_for(family(), plan_for(siblings()), offers_of(siblings()), 1) == Envelope {
    share: 140,
    fare: 40,
    budget: 500,
    tasks: [cooking],
    hours: 4,
    hours_offered: 10,
    credit: Credit { travel: 0, work: 80 },
  }
}

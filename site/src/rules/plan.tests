import ./answers { Answers, Concession, Proposal }
import ./helpers { easygoing, idea, offers_of, party_with }
import ./party { Party, Task }
import ./ranking { best_option }

fn family() -> Party {
  party_with([idea("Lunch", 800, tasks: [Task { job: :cooking, hours: 4 }])])
}

// Ann cooks for four hours, at $20 an hour, and Ben's fare is $120.
fn siblings(agreed: [Proposal]) -> List<Answers> {
  var answers = List.filled(4, easygoing(family(), 1000))
  answers[0].jobs[:cooking] = :yes
  answers[1].trips["Home"] = :fare(120)
  for edit it in answers {
    for proposal in agreed { it.votes[proposal] = true }
  }

  answers
}

fn shares(offers: [Offer]) -> List<Int> {
  option = best_option(family(), offers) else panic("the lunch fits")
  plan_for(option, offers, 20).shares
}

test "with nothing agreed, the shares are equal" {
  expect shares(offers_of(siblings([]))) == [200, 200, 200, 200]
}

test "travel and work each count once everybody agrees" {
  expect shares(offers_of(siblings([:count_travel]))) == [230, 110, 230, 230]
  expect shares(offers_of(siblings([:count_work]))) == [140, 220, 220, 220]
  expect shares(offers_of(siblings([:count_travel, :count_work]))) == [170, 130, 250, 250]
}

test "one no is enough to stop work from counting" {
  var answers = siblings([:count_travel, :count_work])
  answers[3].votes[:count_work] = false
  expect shares(offers_of(answers)) == [230, 110, 230, 230]
}

test "a fare comes out of a budget even if it earns no credit" {
  var answers = siblings([])
  answers[1].budget = 170
  expect shares(offers_of(answers)) == [250, 50, 250, 250]
}

test "conceded money covers only the gap that the first answers leave" {
  var offers = offers_of(siblings([]))
  for seat, budget in [Money(100), 220, 200, 370] { offers[seat].answers.budget = budget }
  offers[0].extra = Concession { money: 10 }
  offers[3].extra = Concession { money: 50 }
  expect shares(offers) == [110, 100, 200, 390]

  offers[3].answers.budget = 400
  expect shares(offers) == [100, 100, 200, 400]
}

import json
import ./helpers { easygoing, every_order, idea, june, party_with, with_words }
import ./party { Money, Task }
import ./seat { lock_for }

const locks: List<Text> = ["oak", "elm", "ash", "fir"]

fn family() -> Party {
  party_with([idea("Cabin", 1000, place: "Lake"), idea("Tea", 801)])
}

// Siblings with these budgets, who'd all love the cabin.
fn siblings(budgets: [Money]) -> List<Answers> {
  budgets.map(budget => {
    var answers = easygoing(family(), budget)
    answers.wishes["Cabin"] = :yes
    answers
  })
}

fn after_turns(answers: [Answers], order: [Int] = [0, 1, 2, 3]) -> Gathering {
  var gathering = with_words(family(), locks)
  for seat in order { expect gathering.answer(seat, locks[seat], answers[seat]) }
  gathering
}

fn shares(gathering: Gathering) -> List<Int> {
  List.filled_by(4, seat => {
    some(:envelope(envelope)) = gathering.open(seat, locks[seat]) else panic("there's a plan")
    envelope.share
  })
}

test "a secret word forgives capitals and spaces, but nothing else" {
  expect lock_for(" Oak ") == lock_for("oak")
  expect lock_for("oak") != lock_for("oaks")
}

test "no interview opens until everybody has a word, and a word can't be chosen twice" {
  answers = easygoing(family(), 100)
  var gathering = Gathering(family())
  for seat in [3, 0, 2] { expect gathering.choose_word(seat, locks[seat]) }
  expect gathering.board() == :choosing_words([true, false, true, true])
  for seat, lock in locks {
    expect gathering.open(seat, lock) is none and not gathering.answer(seat, lock, answers)
  }

  expect not gathering.choose_word(0, "elm") and not gathering.choose_word(4, "elm")
  expect gathering.choose_word(1, "elm")
  expect gathering.open(0, "oak") == :interview(none) and gathering.open(0, "elm") is none
}

test "every order of choosing words leaves the same gathering" {
  for order in every_order() {
    var gathering = Gathering(family())
    for seat in order { expect gathering.choose_word(seat, locks[seat]) }
    expect gathering == with_words(family(), locks)
  }
}

test "answers are opened and changed only with their own word" {
  answers = siblings([100, 200, 300, 358])
  var gathering = after_turns(answers, order: [2])
  expect gathering.board() == :first_round([false, false, true, false])
  expect gathering.open(2, "elm") is none
  expect not gathering.answer(2, "elm", answers[0])
  expect gathering.open(2, "ash") == :interview(answers[2])
  expect gathering.answer(2, "ash", answers[0])
  expect gathering.open(4, "ash") is none
}

test "nothing can be changed once a round is complete" {
  answers = siblings([100, 200, 300, 358])
  var gathering = after_turns(answers)
  expect not gathering.answer(0, "oak", answers[1])
  for seat in 0..4 { expect gathering.reply(seat, locks[seat], Concession {}) }
  expect not gathering.reply(3, "fir", Concession { money: 45 })
}

// Ann is asked for $15, an hour and June 5. Ben is asked for $30, and Di for June 19 as well.
fn in_second_round() -> Gathering {
  toast = Task { job: :toast, hours: 2 }
  party = party_with([idea("Cabin", 1000, tasks: [toast], place: "Lake")])
  var answers = [Money(100), 200, 300, 358].map(budget => easygoing(party, budget, hours: 1))
  for edit it in answers[1..] { it.jobs[:toast] = :no }
  answers[0].dates[june(5)] = :maybe
  answers[0].dates[june(12)] = :maybe
  answers[2].dates[june(12)] = :no
  answers[3].dates[june(19)] = :maybe
  var gathering = with_words(party, locks)
  for seat, it in answers { expect gathering.answer(seat, locks[seat], it) }
  gathering
}

test "a reply can give all or part of what was asked" {
  asked = Concession { money: 15, hours: 1, dates: [june(5)] }
  var gathering = in_second_round()
  expect gathering.open(0, "oak") == :request(asked)
  expect gathering.reply(0, "oak", each(asked, Concession { money: 14 }, Concession {}))
}

test "a reply can't give what wasn't asked of that sibling" {
  (seat, given) = each(
    (0, Concession { money: 16 }),
    (0, Concession { hours: 2 }),
    (0, Concession { dates: [june(5), june(12)] }),
    (0, Concession { dates: [june(19)] }),
    (1, Concession { hours: 1 }),
  )
  var gathering = in_second_round()
  expect not gathering.reply(seat, locks[seat], given)
  expect gathering == in_second_round()
}

test "everybody has a second turn, even if nothing is asked of them" {
  var answers = siblings([100, 500, 500, 500])
  answers[0].trips["Lake"] = :fare(108)
  var gathering = after_turns(answers)
  expect gathering.reply(0, "oak", Concession { money: 10 })
  expect gathering.board() == :second_round([true, false, false, false])
  expect gathering.open(1, "elm") == :request(Concession {})
}

test "every order of turns gives the same plan, in both rounds" {
  expect every_order().size == 24
  for order in every_order() {
    var gathering = after_turns(siblings([100, 200, 300, 359]), order: order)
    for seat in order.reversed() {
      given = Concession { money: if seat < 2 { 0 } else { 45 } }
      expect gathering.reply(seat, locks[seat], given)
    }

    expect shares(gathering) == [100, 200, 321, 379]
  }
}

test "the board is the same whoever ruled an idea out, and why" {
  seat = each(0..4)
  var vetoed = siblings([300, 300, 300, 300]), too_far = copy vetoed, too_dear = copy vetoed
  vetoed[seat].wishes["Cabin"] = :no
  too_far[seat].trips["Lake"] = :too_far
  too_dear[seat].trips["Lake"] = :fare(900)
  too_poor = after_turns(siblings([210, 210, 210, 210])).board()
  for answers in [vetoed, too_far, too_dear] { expect after_turns(answers).board() == too_poor }
}

test "with no plan, the board says whether the dates are to blame" {
  var answers = siblings([10, 10, 10, 10])
  expect after_turns(answers).board() == :no_plan(true)
  for seat, day in [5, 12, 19] { answers[seat].dates[june(day)] = :no }
  expect after_turns(answers).board() == :no_plan(false)
}

test "reopening keeps each sibling's answers under their name" {
  answers = siblings([100, 200, 300, 400])
  var gathering = after_turns(answers).reopened(Party { ..family(), siblings: ["Al", "Ann", "Di"] })
  expect gathering.board() == :choosing_words([false, true, true])
  expect gathering.choose_word(0, "yew")
  expect gathering.board() == :first_round([false, false, false])
  expect gathering.open(0, "yew") == :interview(none)
  expect gathering.open(1, "oak") == :interview(answers[0])
  expect gathering.open(2, "fir") == :interview(answers[3])
}

test "forgetting a word erases those answers, and unseals and keeps the rest" {
  answers = siblings([100, 200, 300, 400])
  var early = after_turns(answers, order: [0, 1]), late = after_turns(answers)
  early.forget(1)
  late.forget(1)
  expect late.board() == :choosing_words([true, false, true, true]) and late.open(0, "oak") is none
  expect early.choose_word(1, "yew") and late.choose_word(1, "yew")
  expect early.board() == :first_round([false, false, false, false])
  expect early.open(0, "oak") == :interview(answers[0])
  expect late.board() == :first_round([false, false, false, false])
  expect late.open(1, "yew") == :interview(none) and late.open(1, "elm") is none
}

test "a gathering reads back as it was saved" {
  var gathering = in_second_round()
  expect gathering.reply(0, "oak", Concession { money: 5, hours: 1, dates: [june(5)] })
  expect json.try_decode<Gathering>(json.encode(gathering)) == gathering
}

test "a saved reply that isn't small can't be read" {
  var gathering = in_second_round()
  expect gathering.reply(0, "oak", Concession { money: 15 })
  saved = json.encode(gathering)
  expect json.try_decode<Gathering>(saved.replace(`"money":15`, `"money":14`)) is not none
  expect json.try_decode<Gathering>(saved.replace(`"money":15`, `"money":16`)) is none
}

test "replacing every name twice over leaves them all named" {
  others = Party { ..family(), siblings: ["Al", "Bo", "Cam"] }
  gathering = with_words(family(), locks).reopened(others).reopened(family())
  expect gathering.new_words == ["Ann", "Ben", "Cy", "Di"]
}

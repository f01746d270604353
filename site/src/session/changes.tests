// A tab that's frozen, or in the browser's back/forward cache, misses what other tabs save.
import json
import test_tabs { BrowserTab, css, open_tab }
import ../rules/helpers {
  bill, easygoing, food_and_flowers, garden_lovers, idea, lock_at, party_with, seal_as_they_stand,
  settling, usual_party, with_words,
}
import ../rules/seat { lock_for }
import ../steps { as_saved, expect_refusal }

with test_tabs

type PlanChange =
  | new_party
  | example
  | setup
  | reopen
  | word
  | answer
  | reply
  | forget
  | skip
  | leave_example

// Takes a tab to just before the change, and returns the button that makes it.
fn prepare(tab: BrowserTab, change: PlanChange) -> Text {
  if change is :new_party { return "Start passing it around" }
  if change is :example { return "Try an example family" }
  tab.click("Try an example family")
  if change is :reopen | :reply { tab.click("Seal the rest") }
  if change is :word { steps.forget_word(tab, "Cara") }
  if change is :word | :answer | :reply | :forget { steps.hand_to(tab, "Cara") }
  if change is :word | :answer | :reply { tab.click("I’m Cara") }
  if change is :word { tab.type("Choose a secret word", "oak") }
  if change is :reply { steps.pick(tab, "Could you spend up to $80 more?", "Yes") }
  buttons: List<Text> = match change {
    :setup => ["Change the setup", "Save and reopen"]
    :reopen => ["Reopen the questions", "Reopen"]
    :word => ["Keep this word"]
    :answer => List.filled(6, Text("Next")) + ["Seal my answers"]
    :reply => ["Seal my reply"]
    :forget => ["I forgot my word", "Erase"]
    :skip => ["Seal the rest"]
    else => ["Leave the example"]
  }

  for button in buttons[..buttons.size - 1] { tab.click(button) }
  buttons[buttons.size - 1]
}

// It's in its second round, so there's a lot to lose.
fn another_family() -> Gathering {
  family = party_with([idea("Tea", 810)])
  var gathering = with_words(family, List.filled(4, lock_for(example.word)))
  for seat in 0..4 {
    expect gathering.answer(seat, lock_for(example.word), easygoing(family, 200))
  }

  gathering
}

// What's stored, once another tab has made a change to it.
fn after(tab: BrowserTab, change: fn(edit Gathering)) -> Text {
  var stored = json.decode<Saved>(tab.stored(:local, "party") else "")
  if edit stored.gathering is some(gathering) { change(edit gathering) }
  json.encode(stored)
}

test "a stale tab changes nothing of a family that it hasn't shown, and says so" {
  change = each(PlanChange.all)
  tab = if change is :new_party { steps.fill_setup() } else { open_tab("/") }
  button = prepare(tab, change)
  expect_refusal(tab, button, as_saved(another_family()))
  expect steps.heading(tab) == "You’re close. Once more around"
}

test "a turn that comes after another tab has closed the round is refused, and the page says so" {
  tab = open_tab("/")
  button = prepare(tab, each(PlanChange.answer, PlanChange.reply))
  expect_refusal(tab, button, after(tab, gathering => example.finish_round(edit gathering)))
}

test "a tab that has missed a new word seals nothing until it has shown whose it is" {
  tab = open_tab("/")
  button = prepare(tab, :answer)
  expect_refusal(tab, button, after(tab, gathering => {
    gathering.forget(1)
    expect gathering.choose_word(1, lock_for("oak"))
  }))

  expect steps.named(tab) == "Dev"
}

test "of two tabs that choose a word for one sibling, the later is refused" {
  tab = open_tab("/")
  button = prepare(tab, :word)
  expect_refusal(tab, button, after(tab, gathering => {
    expect gathering.choose_word(0, lock_for("elm"))
  }))
}

// Another tab puts Al in place of Di, which moves everybody along a seat.
fn reseated(tab: BrowserTab) -> Text {
  stored = tab.stored(:local, "party") else panic("the family is saved")
  changed = stored.replace(`"Ann","Ben","Cy","Di"`, `"Al","Ann","Ben","Cy"`)
  expect changed != stored
  changed
}

test "a tab that has missed a change of seats doesn't seal Ann's answers as Al's" {
  tab = steps.start()
  steps.open_as(tab, "Ann")
  steps.answer_questions(tab, steps.Script { budget: 300 })
  expect_refusal(tab, "Seal my answers", reseated(tab))
  expect tab.is_visible("0 of 4 sealed")
  expect tab.texts(css(".envelopes strong")) == ["Al", "Ann", "Ben", "Cy"]
}

type KittyChange = new_bill | removal | figures | done | go_round

// As `prepare` does, but for settling up.
fn prepare_kitty(tab: BrowserTab, change: KittyChange) -> Text {
  match change {
    :new_bill => steps.add_bill(tab, "Ice", "7", "Cy")
    :removal => tab.click("Remove Food")
    :figures | :done => steps.open_as(tab, "Ben")
    :go_round => tab.click("Go round again")
  }

  if change is :figures { "Seal my figures" } else if change is :done { "Done" } else { "Unseal" }
}

test "a tab that has missed a bill changes nothing in the kitty, and says so" {
  set_time_limit(120s)
  change = each(KittyChange.all)
  var gathering = settling(change is not :figures)
  tab = steps.open_family(gathering)
  button = prepare_kitty(tab, change)
  expect gathering.set_bills([bill("Candles", 60)] + food_and_flowers())
  if change is not :figures { seal_as_they_stand(edit gathering) }
  expect_refusal(tab, button, as_saved(gathering))
}

test "an example that has missed a bill seals nobody, until it has shown that bill" {
  tab = steps.example_with_a_bill("1900")
  expect_refusal(tab, "Seal the rest", after(tab, gathering => {
    expect gathering.set_bills(gathering.ledger().bills + [bill("Ice", 7)])
  }))

  expect tab.texts(css(".bills strong")) == ["The house", "Ice"]
    and steps.totals(tab)[1] == "$1,907"
  expect tab.is_visible("0 of 4 sealed")
  tab.click("Seal the rest")
  expect tab.is_visible("0 of 4 done")
}

test "of two tabs that press “Done” for one sibling, the later is refused" {
  var gathering = settling(true)
  tab = steps.open_family(gathering)
  button = prepare_kitty(tab, :done)
  expect gathering.mark_done(1, lock_at(gathering, 1))
  expect_refusal(tab, button, as_saved(gathering))
}

test "a turn that has missed a whole round can't undo the move that was made in it" {
  var gathering = settling(false)
  tab = steps.open_family(gathering)
  button = prepare_kitty(tab, :figures)
  seal_as_they_stand(edit gathering)
  expect gathering.mark_done(1, lock_at(gathering, 1))
  gathering.go_round_again()
  expect_refusal(tab, button, as_saved(gathering))
}

test "a tab that has missed a corrected payer can't make the move that it showed" {
  var gathering = settling(true)
  tab = steps.open_family(gathering)
  button = prepare_kitty(tab, :done)
  expect gathering.set_bills([bill("Food", 640, payer: "Ann"), bill("Flowers", 400, payer: "Ben")])
  expect_refusal(tab, button, as_saved(gathering))
}

test "a correction from a stale tab undoes no other tab's change, and so unseals nobody" {
  flowers = each(bill("Roses", 400, payer: "Di"), bill("Flowers", 460, payer: "Di"))
  var gathering = settling(false)
  tab = steps.open_family(gathering)
  tab.click("Edit Food")
  tab.type("What was it for?", "Lunch")
  expect gathering.set_bills([bill("Food", 640, payer: "Ann"), flowers])
  seal_as_they_stand(edit gathering)
  expect_refusal(tab, "Save", as_saved(gathering))
}

test "a change of name doesn't erase answers that the tab has missed, and so didn't ask about" {
  var gathering = Gathering(usual_party())
  for seat in 0..4 { expect gathering.choose_word(seat, lock_at(gathering, seat)) }
  tab = steps.open_family(gathering)
  tab.click("Change the setup")
  tab.type("Sibling 4", "Diane")
  expect gathering.answer(3, lock_at(gathering, 3), garden_lovers()[3])
  expect_refusal(tab, "Save and reopen", as_saved(gathering))
}

// A tab that's frozen, or in the browser's back/forward cache, misses what other tabs save.
import json
import test_tabs { BrowserTab, css, open_tab }
import ../rules/helpers {
  bill, easygoing, food_and_flowers, garden_lovers, idea, lock_at, party_with, planned, usual_party,
  with_words,
}
import ../rules/seat { lock_for }
import ../steps { as_saved, expect_refusal }

with test_tabs

type PlanChange =
  | new_party
  | example
  | setup
  | reopen
  | word
  | answer
  | reply
  | forget
  | skip
  | leave_example

// Takes a tab to just before the change, and returns the button that makes it.
fn prepare(tab: BrowserTab, change: PlanChange) -> Text {
  if change is :new_party { return "Start passing it around" }
  if change is :example { return "Try an example family" }
  tab.click("Try an example family")
  if change is :reopen | :reply { tab.click("Seal the rest") }
  if change is :word { steps.forget_word(tab, "Cara") }
  if change is :word | :answer | :reply | :forget { steps.hand_to(tab, "Cara") }
  if change is :word | :answer | :reply { tab.click("I’m Cara") }
  if change is :word { tab.type("Choose a secret word", "oak") }
  if change is :reply { steps.pick(tab, "Could you spend up to $80 more?", "Yes") }
  buttons: List<Text> = match change {
    :setup => ["Change the setup", "Save and reopen"]
    :reopen => ["Reopen the questions", "Reopen"]
    :word => ["Keep this word"]
    :answer => List.filled(6, Text("Next")) + ["Seal my answers"]
    :reply => ["Seal my reply"]
    :forget => ["I forgot my word", "Erase"]
    :skip => ["Seal the rest"]
    else => ["Leave the example"]
  }

  for button in buttons[..buttons.size - 1] { tab.click(button) }
  buttons[buttons.size - 1]
}

// It's in its second round, so there's a lot to lose.
fn another_family() -> Gathering {
  family = party_with([idea("Tea", 810)])
  var gathering = with_words(family, List.filled(4, lock_for(example.word)))
  for seat in 0..4 {
    expect gathering.answer(seat, lock_for(example.word), easygoing(family, 200))
  }

  gathering
}

// What's stored, once another tab has made a change to it.
fn after(tab: BrowserTab, change: fn(edit Gathering)) -> Text {
  var stored = json.decode<Saved>(tab.stored(:local, "party") else "")
  if edit stored.gathering is some(gathering) { change(edit gathering) }
  json.encode(stored)
}

test "a stale tab changes nothing of a family that it hasn't shown, and says so" {
  change = each(PlanChange.all)
  tab = if change is :new_party { steps.fill_setup() } else { open_tab("/") }
  button = prepare(tab, change)
  expect_refusal(tab, button, as_saved(another_family()))
  expect steps.heading(tab) == "You’re close. Once more around"
}

test "a turn that comes after another tab has closed the round is refused, and the page says so" {
  tab = open_tab("/")
  button = prepare(tab, each(PlanChange.answer, PlanChange.reply))
  expect_refusal(tab, button, after(tab, gathering => example.finish_round(edit gathering)))
}

test "a tab that has missed a new word seals nothing until it has shown whose it is" {
  tab = open_tab("/")
  button = prepare(tab, :answer)
  expect_refusal(tab, button, after(tab, gathering => {
    gathering.forget(1)
    expect gathering.choose_word(1, lock_for("oak"))
  }))

  expect steps.named(tab) == "Dev"
}

test "of two tabs that choose a word for one sibling, the later is refused" {
  tab = open_tab("/")
  button = prepare(tab, :word)
  expect_refusal(tab, button, after(tab, gathering => {
    expect gathering.choose_word(0, lock_for("elm"))
  }))
}

type KittyChange = new_bill | removal | figures | done | go_round

fn seal_as_they_stand(edit gathering: Gathering) {
  for seat in 0..4 {
    lock = lock_at(gathering, seat)
    some(:form(form)) = gathering.open_kitty(seat, lock) else panic("the turns are open")
    expect gathering.seal_figures(seat, lock, form.figures)
  }
}

fn settling(has_result: Bool) -> Gathering {
  var gathering = planned(garden_lovers(), bills: food_and_flowers())
  if has_result { seal_as_they_stand(edit gathering) }
  gathering
}

// As `prepare` does, but for settling up.
fn prepare_kitty(tab: BrowserTab, change: KittyChange) -> Text {
  match change {
    :new_bill => steps.add_bill(tab, "Ice", "7", "Cy")
    :removal => tab.click("Remove Food")
    :figures | :done => steps.open_as(tab, "Ben")
    :go_round => tab.click("Go round again")
  }

  if change is :figures { "Seal my figures" } else if change is :done { "Done" } else { "Unseal" }
}

test "a tab that has missed a bill changes nothing in the kitty, and says so" {
  set_time_limit(120s)
  change = each(KittyChange.all)
  var gathering = settling(change is not :figures)
  tab = steps.open_family(gathering)
  button = prepare_kitty(tab, change)
  expect gathering.set_bills([bill("Candles", 60)] + food_and_flowers())
  if change is not :figures { seal_as_they_stand(edit gathering) }
  expect_refusal(tab, button, as_saved(gathering))
}

test "an example that has missed a bill seals nobody, until it has shown that bill" {
  tab = steps.example_with_a_bill("1900")
  expect_refusal(tab, "Seal the rest", after(tab, gathering => {
    expect gathering.set_bills(gathering.ledger().bills + [bill("Ice", 7)])
  }))

  expect tab.texts(css(".bills strong")) == ["The house", "Ice"]
    and steps.totals(tab)[1] == "$1,907"
  expect tab.is_visible("0 of 4 sealed")
  tab.click("Seal the rest")
  expect tab.is_visible("0 of 4 done")
}

test "a warning that was open while another tab added a bill removes none" {
  var gathering = settling(true)
  tab = steps.open_family(gathering)
  button = prepare_kitty(tab, :removal)
  expect tab.is_visible(button)
  expect gathering.set_bills(food_and_flowers() + [bill("Candles", 60)])
  tab.store(:local, "party", as_saved(gathering))
  expect not tab.is_visible(button)
  expect tab.texts(css(".bills strong")) == ["Food", "Flowers", "Candles"]
}

test "of two tabs that press “Done” for one sibling, the later is refused" {
  var gathering = settling(true)
  tab = steps.open_family(gathering)
  button = prepare_kitty(tab, :done)
  expect gathering.mark_done(1, lock_at(gathering, 1))
  expect_refusal(tab, button, as_saved(gathering))
}

test "a turn that has missed a whole round can't undo the move that was made in it" {
  var gathering = settling(false)
  tab = steps.open_family(gathering)
  button = prepare_kitty(tab, :figures)
  seal_as_they_stand(edit gathering)
  expect gathering.mark_done(1, lock_at(gathering, 1))
  gathering.go_round_again()
  expect_refusal(tab, button, as_saved(gathering))
}

test "a tab that has missed a corrected payer can't make the move that it showed" {
  var gathering = settling(true)
  tab = steps.open_family(gathering)
  button = prepare_kitty(tab, :done)
  expect gathering.set_bills([bill("Food", 640, payer: "Ann"), bill("Flowers", 400, payer: "Ben")])
  expect_refusal(tab, button, as_saved(gathering))
}

test "a correction from a stale tab undoes no other tab's change, and so unseals nobody" {
  flowers = each(bill("Roses", 400, payer: "Di"), bill("Flowers", 460, payer: "Di"))
  var gathering = settling(false)
  tab = steps.open_family(gathering)
  tab.click("Edit Food")
  tab.type("What was it for?", "Lunch")
  expect gathering.set_bills([bill("Food", 640, payer: "Ann"), flowers])
  seal_as_they_stand(edit gathering)
  expect_refusal(tab, "Save", as_saved(gathering))
}

type Question = forget | rename | reopen | erase | new_bill | removal | new_amount | go_round

// Opens the question, and returns the button that says yes to it.
fn raise(tab: BrowserTab, question: Question) -> Text {
  match question {
    :forget => {
      steps.hand_to(tab, "Ben")
      tab.click("I forgot my word")
    }
    :rename => rename_di(tab)
    :reopen => tab.click("Reopen the questions")
    :erase => tab.click("Erase everything")
    :new_bill => steps.add_bill(tab, "Ice", "7", "Cy")
    :removal => tab.click("Remove Food")
    :new_amount => steps.edit_bill(tab, "Food", amount: "650")
    :go_round => tab.click("Go round again")
  }

  match question {
    :forget | :rename | :erase => "Erase"
    :reopen => "Reopen"
    else => "Unseal"
  }
}

fn rename_di(tab: BrowserTab) {
  tab.click("Change the setup")
  tab.type("Sibling 4", "Diane")
  tab.click("Save and reopen")
}

// The last of these leaves the shared screen just as it was.
type Elsewhere = newcomer | forgotten_word | reopening | late_bill | done | erasure | other_figures

fn changed(take gathering: Gathering, change: Elsewhere) -> Saved {
  family = usual_party()
  match change {
    :newcomer =>
      gathering = gathering.reopened(Party { ..family, siblings: [Text("Al")] + family.siblings })
    :forgotten_word => gathering.forget(2)
    :reopening => gathering = gathering.reopened(family)
    :late_bill => expect gathering.set_bills(food_and_flowers() + [bill("Candles", 60)])
    :done => expect gathering.mark_done(1, lock_at(gathering, 1))
    :erasure => return Saved {}
    :other_figures => {
      gathering.go_round_again()
      figures = Figures { fare: 30, limit: 2000, put_in: 0 }
      expect gathering.seal_figures(0, lock_at(gathering, 0), figures)
      seal_as_they_stand(edit gathering)
    }
  }

  Saved { gathering }
}

test "whatever another tab changes, an open question goes, and nothing comes of it" {
  set_time_limit(240s)
  tab = steps.open_family(settling(true))
  _ = raise(tab, each(Question.all))
  expect tab.count(css("dialog.confirm")) == 1
  stored = json.encode(changed(settling(true), each(Elsewhere.all)))
  tab.store(:local, "party", stored)
  expect tab.count(css("dialog")) == 0 and tab.stored(:local, "party") == stored
}

test "whatever change a tab has missed, a yes to its question does nothing, and it says so" {
  set_time_limit(240s)
  tab = steps.open_family(settling(true))
  yes = raise(tab, each(Question.all))
  expect_refusal(tab, yes, json.encode(changed(settling(true), each(Elsewhere.all))))
  expect tab.count(css("dialog")) == 0
}

test "a question that's asked again after another tab's change is acted on" {
  set_time_limit(120s)
  question = each(Question.all)
  tab = steps.open_family(settling(true))
  yes = raise(tab, question)
  stored = json.encode(changed(settling(true), :done))
  is_heard = each(false, true)
  tab.store(:local, "party", stored, is_heard: is_heard)
  if not is_heard { tab.click(yes) }
  tab.click(raise(tab, question))
  expect tab.stored(:local, "party") != stored
}

test "a change of name doesn't erase answers that the tab has missed, and so didn't ask about" {
  var gathering = Gathering(usual_party())
  for seat in 0..4 { expect gathering.choose_word(seat, lock_at(gathering, seat)) }
  tab = steps.open_family(gathering)
  tab.click("Change the setup")
  tab.type("Sibling 4", "Diane")
  expect gathering.answer(3, lock_at(gathering, 3), garden_lovers()[3])
  expect_refusal(tab, "Save and reopen", as_saved(gathering))
}

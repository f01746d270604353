// A tab that's frozen, or in the browser's back/forward cache, misses what other tabs save.
import json
import test_tabs { BrowserTab, open_tab }
import ./rules/helpers { easygoing, idea, party_with, with_words }
import ./steps

with test_tabs

type Change =
  | new_party
  | example
  | setup
  | reopen
  | word
  | answer
  | reply
  | forget
  | skip
  | leave_example

// Takes a tab to just before the change, and returns the button that makes it.
fn prepare(tab: BrowserTab, change: Change) -> Text {
  if change is :new_party { return "Start passing it around" }
  if change is :example { return "Try an example family" }
  tab.click("Try an example family")
  if change is :reopen | :reply { tab.click("Seal the rest") }
  if change is :word { steps.forget_word(tab, "Cara") }
  if change is :word | :answer | :reply | :forget { steps.hand_to(tab, "Cara") }
  if change is :word | :answer | :reply { tab.click("I’m Cara") }
  if change is :word { tab.type("Choose a secret word", "oak") }
  if change is :reply { steps.pick(tab, "Could you spend up to $80 more?", "Yes") }
  buttons: List<Text> = match change {
    :setup => ["Change the setup", "Save and reopen"]
    :reopen => ["Reopen the questions", "Reopen"]
    :word => ["Keep this word"]
    :answer => List.filled(6, Text("Next")) + ["Seal my answers"]
    :reply => ["Seal my reply"]
    :forget => ["I forgot my word", "Erase"]
    :skip => ["Seal the rest"]
    else => ["Leave the example"]
  }

  for button in buttons[..buttons.size - 1] { tab.click(button) }
  buttons[buttons.size - 1]
}

// It's in its second round, so there's a lot to lose.
fn another_family() -> Saved {
  family = party_with([idea("Tea", 810)])
  var gathering = with_words(family, List.filled(4, lock_for(example.word)))
  for seat in 0..4 {
    expect gathering.answer(seat, lock_for(example.word), easygoing(family, 200))
  }

  Saved { gathering }
}

test "a stale tab changes nothing of a family that it hasn't shown, and says so" {
  change = each(Change.all)
  tab = if change is :new_party { steps.fill_setup() } else { open_tab("/") }
  button = prepare(tab, change)
  tab.store(:local, "party", json.encode(another_family()), is_heard: false)
  tab.click(button)
  expect tab.stored(:local, "party") == json.encode(another_family())
  expect steps.heading(tab) == "You’re close. Once more around"
  expect tab.is_visible("That wasn’t saved, because another tab had changed things. Try it again.")
}

test "a turn that comes after another tab has closed the round is refused, and the page says so" {
  tab = open_tab("/")
  button = prepare(tab, each(Change.answer, Change.reply))
  var closed = json.decode<Saved>(tab.stored(:local, "party") else "")
  if edit closed.gathering is some(gathering) { example.finish_round(edit gathering) }
  tab.store(:local, "party", json.encode(closed), is_heard: false)
  tab.click(button)
  expect tab.stored(:local, "party") == json.encode(closed)
  expect tab.is_visible("That wasn’t saved, because another tab had changed things. Try it again.")
}

test "a tab that has missed a new word seals nothing until it has shown whose it is" {
  tab = open_tab("/")
  button = prepare(tab, :answer)
  var changed = json.decode<Saved>(tab.stored(:local, "party") else "")
  if edit changed.gathering is some(gathering) {
    gathering.forget(1)
    expect gathering.choose_word(1, lock_for("oak"))
  }

  tab.store(:local, "party", json.encode(changed), is_heard: false)
  tab.click(button)
  expect tab.stored(:local, "party") == json.encode(changed) and steps.named(tab) == "Dev"
  expect tab.is_visible("That wasn’t saved, because another tab had changed things. Try it again.")
}

test "of two tabs that choose a word for one sibling, the later is refused" {
  tab = open_tab("/")
  button = prepare(tab, :word)
  var changed = json.decode<Saved>(tab.stored(:local, "party") else "")
  if edit changed.gathering is some(gathering) { expect gathering.choose_word(0, lock_for("elm")) }
  tab.store(:local, "party", json.encode(changed), is_heard: false)
  tab.click(button)
  expect tab.stored(:local, "party") == json.encode(changed)
  expect tab.is_visible("That wasn’t saved, because another tab had changed things. Try it again.")
}

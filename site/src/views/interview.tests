import test_tabs { BrowserTab, css, open_tab }
import ../steps {
  Script, answer_questions, choose_words, forget_word, hand_to, heading, interview, kept_budget,
  look_over, open_as, pick, problem, start,
}

with test_tabs

fn chosen(tab: BrowserTab) -> List<Text> { tab.texts(css(".options label:has(:checked)")) }

fn press(tab: BrowserTab, button: Str, times: Int) {
  for _ in 0..times { tab.click(button) }
}

test "sealing returns to a shared screen that has none of the answers" {
  tab = start()
  interview(tab, "Cy", Script { budget: 437, fares: [61, 0, 0] })
  expect tab.texts(css(".envelopes small"))
    == ["Take your turn", "Take your turn", "Sealed", "Take your turn"]
  expect tab.is_visible("1 of 4 sealed")
  expect not tab.screen().contains("437") and not tab.screen().contains("61")
  expect not (tab.stored(:local, "party") else "Cy!").lower_ascii().contains("cy!")
}

test "the next sibling starts with a blank form" {
  tab = start()
  interview(tab, "Cy", Script { budget: 437 })
  open_as(tab, "Ann")
  expect heading(tab) == "If money were no object…" and chosen(tab) == []
}

test "a step can't be left half answered" {
  tab = start()
  open_as(tab, "Ann")
  pick(tab, "Garden party", "Love it")
  tab.click("Next")
  expect problem(tab) == "Choose an answer for each celebration."
  expect tab.count(css(".question.open")) == 5
}

test "an amount has to be a whole number" {
  tab = start()
  open_as(tab, "Ann")
  answer_questions(tab, Script { budget: 300, hours: 1 })
  press(tab, "Back", 3)
  for typed in ["", "-5", "12.50", "lots", "1000001"] {
    tab.type("The most I can spend", typed)
    tab.click("Next")
    expect heading(tab) == "What can you really spend?"
  }

  tab.type("The most I can spend", "1,200")
  press(tab, "Next", 3)
  expect tab.texts(css(".promise strong")) == ["$1,200", "1 hour"]
}

test "the questions give prices, distances, lengths and what a budget leaves" {
  tab = start()
  open_as(tab, "Ann")
  expect tab.texts(css(".words small"))[3] == "The city · from $1,400 between you"
  answer_questions(tab, Script { budget: 300, fares: [40, 320, none] })
  press(tab, "Back", 2)
  expect tab.texts(css(".words small"))[3..5] == ["5 to 8 hours", "3 hours"]
  tab.click("Back")
  expect tab.texts(css(".leftovers li")) == [
    "Our parents’ town: up to $260 for the party, after $40 of travel",
    "The city: getting there costs $20 more than this",
  ]
  press(tab, "Back", 2)
  expect tab.texts(css(".words small"))[1..3]
    == ["3 days before the anniversary", "4 days after the anniversary"]
}

test "sealed answers come back only for the right word, and can be changed" {
  tab = start()
  interview(tab, "Ann", Script { budget: 300, picks: [("Garden party", "Rule it out")] })
  hand_to(tab, "Ann")
  tab.type("Your secret word", "Ben!")
  tab.click("I’m Ann")
  expect problem(tab) == "That isn’t the word."
  tab.type("Your secret word", " ANN! ")
  tab.click("I’m Ann")
  expect chosen(tab) == ["Fine", "Fine", "Rule it out", "Fine", "Fine", "Fine"]
  expect look_over(tab, new_budget: "250") == "300"
  tab.click("Seal my answers")
  expect kept_budget(tab, "Ann") == "250"
}

test "somebody who forgets their word can only start again" {
  tab = start()
  interview(tab, "Ann", Script { budget: 300 })
  forget_word(tab, "Ann")
  choose_words(tab, ["Ann"])
  expect tab.is_visible("0 of 4 sealed")
  open_as(tab, "Ann")
  expect heading(tab) == "If money were no object…" and chosen(tab) == []
}

test "once one sibling has sealed, nobody can take another's turn without their word" {
  tab = start()
  interview(tab, "Ann", Script { budget: 437 })
  for name in ["Ben", "Cy", "Di"] {
    hand_to(tab, name)
    tab.click("I’m {name}")
    expect problem(tab) == "That isn’t the word."
    tab.click("Leave")
  }
}

test "once a word is forgotten, nobody's answers are still sealed" {
  tab = start()
  interview(tab, "Ann", Script { budget: 437 })
  interview(tab, "Cy", Script { budget: 300 })
  hand_to(tab, "Cy")
  tab.click("I forgot my word")
  expect tab.screen().contains("Everybody else’s answers will be unsealed, and kept")
  tab.click("Erase")
  choose_words(tab, ["Cy"])
  interview(tab, "Cy", Script { budget: 2000 })
  expect tab.texts(css(".envelopes small"))
    == ["Take your turn", "Take your turn", "Sealed", "Take your turn"]
}

test "leaving asks first if something would be lost" {
  tab = start()
  open_as(tab, "Ann")
  tab.click("Leave")
  open_as(tab, "Ann")
  pick(tab, "Garden party", "Love it")
  tab.click("Leave")
  tab.click("Stay")
  expect chosen(tab) == ["Love it"]
  tab.click("Leave")
  tab.click("Discard and leave")
  expect tab.is_visible("0 of 4 sealed")
}

test "a reload in the middle of a turn asks first, and lands on the shared screen" {
  tab = start()
  open_as(tab, "Ann")
  answer_questions(tab, Script { budget: 300 })
  tab.reload()
  expect tab.browser_messages() == ["Leave site?"]
  expect heading(tab) == "Who’ll go first?"
}

test "two tabs share one gathering" {
  tab = start()
  other = open_tab("/")
  open_as(other, "Ben")
  interview(tab, "Ann", Script { budget: 300 })
  expect other.is_visible("1 of 4 sealed")
  interview(other, "Ben", Script { budget: 300 })
  expect tab.is_visible("2 of 4 sealed")
}

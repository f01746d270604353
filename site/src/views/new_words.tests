import test_tabs { BrowserTab, css }
import ../steps {
  Script, choose_words, fill_setup, forget_word, generous, hand_to, heading, interview, look_over,
  named, open_as, start, states,
}

with test_tabs

fn rename(tab: BrowserTab, sibling: Int, name: Str) {
  tab.click("Change the setup")
  tab.type("Sibling {sibling}", name)
  tab.click("Save and reopen")
}

test "if Ben takes the others' turns, Ann is unsealed, and told whose words are new" {
  set_time_limit(120s)
  tab = start()
  interview(tab, "Ann", Script { ..generous(), budget: 437 })
  for name in ["Di", "Cy"] { forget_word(tab, name) }
  expect tab.is_visible("2 of 4 words chosen") and named(tab) == "Cy and Di"
  choose_words(tab, ["Cy", "Di"])
  for name in ["Ben", "Cy", "Di"] { interview(tab, name, generous()) }
  expect states(tab) == ["Take your turn", "Sealed", "Sealed", "Sealed"]
  expect heading(tab) == "Who’s next?" and tab.is_visible("3 of 4 sealed")
  expect tab.texts(css(".new-words")) == [
    "There’s a new secret word for Cy and Di. Before you seal, check with them that nobody else chose it.",
  ]

  tab.reload()
  expect named(tab) == "Cy and Di"
  tab.click("Change the setup")
  tab.click("Save and reopen")
  expect named(tab) == "Cy and Di"

  for (name, budget) in [("Ann", 437), ("Ben", 2000), ("Cy", 2000), ("Di", 2000)] {
    open_as(tab, name)
    expect look_over(tab) == "{budget}"
    expect named(tab) == "Cy and Di"
    tab.click("Seal my answers")
  }

  tab.click("We’re all here")
  expect heading(tab) == "Garden party" and named(tab) == ""
  tab.click("Reopen the questions")
  tab.click("Reopen")
  expect tab.is_visible("0 of 4 sealed") and named(tab) == ""
}

test "a sibling who is added needs a word, and only they are named" {
  set_time_limit(120s)
  tab = start()
  interview(tab, "Ann", Script { budget: 437 })
  interview(tab, "Ben", Script { budget: 300 })
  tab.click("Change the setup")
  tab.click("Add a sibling")
  tab.type("Sibling 5", "Ed")
  tab.click("Save and reopen")
  expect states(tab) == List.filled(4, Text("Has a word")) + ["Pick a word"] and named(tab) == "Ed"
  hand_to(tab, "Ann")
  expect heading(tab) == "Ann has a word"
  tab.click("Go back")

  choose_words(tab, ["Ed"])
  expect tab.is_visible("0 of 5 sealed") and named(tab) == "Ed"
  for (name, budget) in [("Ann", 437), ("Ben", 300)] {
    open_as(tab, name)
    expect look_over(tab) == "{budget}"
    expect named(tab) == "Ed"
    tab.click("Leave")
  }

  for name in ["Cy", "Di"] { interview(tab, name, generous()) }
  expect tab.is_visible("2 of 5 sealed")
}

test "changing a name and changing it back doesn't hide that its word is new" {
  tab = start()
  rename(tab, 3, "Al")
  expect named(tab) == "Al"
  rename(tab, 1, "Cy")
  choose_words(tab, ["Cy"])
  expect tab.is_visible("0 of 4 sealed") and named(tab) == "Cy"
}

test "in the first choosing, a name that's corrected first isn't named, but a replaced word is" {
  tab = fill_setup(names: ["Ann", "Bne", "Cy", "Di"])
  tab.click("Start passing it around")
  rename(tab, 2, "Ben")
  choose_words(tab, ["Ben", "Cy"])
  expect named(tab) == ""
  forget_word(tab, "Cy")
  choose_words(tab, ["Ann", "Cy", "Di"])
  expect tab.is_visible("0 of 4 sealed") and named(tab) == "Cy"
}

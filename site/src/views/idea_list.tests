import test_tabs { BrowserTab, css }
import ../steps {
  Script, fill_setup, first_round, heading, look_over, open_as, pick, problem, shares,
}

with test_tabs

fn listed(tab: BrowserTab) -> List<Text> { tab.texts(css(".ideas strong")) }

fn details(tab: BrowserTab) -> List<Text> { tab.texts(css(".ideas small")) }

fn describe(tab: BrowserTab, name: Str, place: Str, cost: Str) {
  tab.click("Add a celebration")
  tab.type("What is it?", name)
  tab.type("Where?", place)
  tab.type("Cost, in dollars", cost)
}

test "a celebration can be changed, and a change can be discarded" {
  tab = fill_setup()
  expect details(tab)[2] == "Our parents’ town · $900 · 20 hours"
  tab.click("Edit Garden party")
  tab.type("Cost, in dollars", "1")
  tab.click("Discard")
  tab.click("Edit Garden party")
  expect tab.value("Cost, in dollars") == "900" and tab.value("Price for Cooking") == "600"
  tab.type("Cost, in dollars", "1050")
  tab.click("Cooking")
  tab.type("Hours for Decorating", "6")
  tab.type("Price for Decorating", "275")
  tab.click("Save")
  tab.click("Edit Garden party")
  expect tab.value("Price for Decorating") == "275"
    and tab.value("Price for Giving the toast") == ""
  tab.click("Discard")
  tab.type("Currency", "pounds")
  expect listed(tab).size == 6 and details(tab)[2] == "Our parents’ town · £1,050 · 14 hours"
}

test "Escape asks before it throws away a new celebration" {
  tab = fill_setup()
  describe(tab, "Boat trip", "The river", "700")
  tab.press("escape")
  expect tab.is_visible("Leave without saving?")
  tab.click("Stay")
  expect tab.value("What is it?") == "Boat trip"
}

test "a half-written celebration says what's missing" {
  tab = fill_setup()
  describe(tab, "garden PARTY", " the LAKE ", "")
  tab.click("Save")
  expect problem(tab) == "Say what it costs, even if it’s 0."
  tab.type("Cost, in dollars", "700")
  tab.click("Cooking")
  tab.click("Save")
  expect problem(tab) == "Give the hours for “Cooking”."
  tab.type("Hours for Cooking", "1")
  tab.click("Save")
  expect problem(tab) == "Another has that name."
  tab.type("What is it?", "Boat trip")
  tab.click("Save")
  expect listed(tab).last() == "Boat trip" and details(tab).last() == "The lake · $700 · 1 hour"
}

test "there has to be a celebration, and there can be eight" {
  tab = fill_setup()
  for name in listed(tab) { tab.click("Remove {name}") }
  tab.click("Start passing it around")
  expect problem(tab) == "Add at least one celebration."
  for i in 0..8 {
    describe(tab, "Idea {i}", "Home", "0")
    tab.click("Save")
  }

  expect not tab.is_visible("Add a celebration") and problem(tab) == ""
}

test "a family that's stuck can add a cheaper idea, and answer only about that" {
  set_time_limit(120s)
  tab = first_round(List.filled(4, Script { budget: 5 }))
  tab.click("We’re all here")
  tab.click("Add ideas or dates")
  describe(tab, "A walk", "The lake", "10")
  tab.click("Save")
  tab.click("Save and reopen")
  for name in ["Ann", "Ben", "Cy", "Di"] {
    open_as(tab, name)
    expect tab.texts(css(".question.open strong")) == ["A walk"]
    pick(tab, "A walk", "Fine")
    expect look_over(tab) == "5"
    tab.click("Seal my answers")
  }

  tab.click("We’re all here")
  expect heading(tab) == "A walk" and tab.is_visible("There’s nothing to do but turn up.")
  expect shares(tab) == ["$3", "$3", "$2", "$2"]
}

import test_tabs { BrowserTab, css, open_tab }
import ../steps {
  Script, choose_words, example_with_a_bill, hand_to, heading, interview, look_over, named, problem,
}

with test_tabs

fn open_example() -> BrowserTab {
  tab = open_tab("/")
  tab.click("Try an example family")
  tab
}

fn look_in(tab: BrowserTab, name: Str) {
  hand_to(tab, name)
  tab.click("I’m {name}")
}

// After their fares to the lake they have $740, $300, $250 and $630, which is $80 short.
// README.md walks through this example, and the bill of $1,900 below.
test "the example goes through both rounds to a plan" {
  tab = open_example()
  expect tab.is_visible("3 of 4 sealed")
  tab.click("Seal the rest")
  tab.click("Have the rest say yes")
  tab.click("We’re all here")
  expect heading(tab) == "Weekend at a lake house"
  expect tab.texts(css(".total span")) == ["To share", "$2,000"]
  expect tab.has_text(css(".when"), "Saturday")
  expect tab.texts(css(".jobs .words span"))
    == ["Making the bookings", "Cooking", "Baking the cake", "Making the slideshow", "Cleaning up"]
  expect tab.texts(css(".jobs strong")) == ["Dev", "Josie", "Josie", "Cara", "Theo"]
  for (name, share) in [("Cara", 760), ("Dev", 320), ("Josie", 270), ("Theo", 650)] {
    look_in(tab, name)
    expect heading(tab) == "Your share is ${share}"
    tab.click("Close my envelope")
  }

  tab.click("Leave the example")
  expect heading(tab) == "A party we can all afford"
}

test "Josie's answers are ready, and changing them changes the plan" {
  tab = open_example()
  look_in(tab, "Josie")
  expect look_over(tab, new_budget: "380") == "300"
  tab.click("Seal my answers")
  tab.click("We’re all here")
  expect heading(tab) == "Weekend at a lake house"
}

test "with other names it's no longer an example" {
  tab = open_example()
  expect tab.is_visible("Leave the example")
  tab.click("Change the setup")
  tab.type("Sibling 1", "Ann")
  tab.click("Save and reopen")
  expect not tab.is_visible("Leave the example")
}

test "the example's words are chosen already, and a real family's are a first choosing" {
  tab = open_example()
  expect heading(tab) == "Who’s next?" and named(tab) == ""
  tab.click("Change the setup")
  names: List<Text> = ["Ann", "Ben", "Cy", "Di"]
  for i, name in names { tab.type("Sibling {i + 1}", name) }
  tab.click("Save and reopen")
  expect tab.is_visible("0 of 4 words chosen") and named(tab) == ""
  choose_words(tab, names)
  expect tab.is_visible("0 of 4 sealed") and named(tab) == ""
}

test "a real Theo doesn't get the made-up Theo's answers, or his word" {
  tab = open_example()
  tab.click("Change the setup")
  for i, name in ["Ann", "Ben", "Cy"] { tab.type("Sibling {i + 1}", name) }
  tab.type("The day of their fiftieth", "2044-06-14")
  tab.click("Save and reopen")
  hand_to(tab, "Theo")
  expect not tab.is_visible("Your secret word")
  tab.click("Leave")

  choose_words(tab, ["Ann", "Ben", "Cy", "Theo"])
  interview(tab, "Theo", Script { budget: 437 })
  hand_to(tab, "Theo")
  tab.type("Your secret word", example.word)
  tab.click("I’m Theo")
  expect problem(tab) == "That isn’t the word."
}

test "nothing made up is left once the names differ, whichever of them stay" {
  tab = open_example()
  if each(false, true) { tab.click("Seal the rest") }
  tab.click("Change the setup")
  tab.click("Add a sibling")
  tab.type("Sibling {each(1..=5)}", each("Ann", "Zed", ""))
  tab.click("Save and reopen")

  names = tab.texts(css(".envelopes strong"))
  is_example = names == ["Cara", "Dev", "Josie", "Theo"]
  expect tab.is_visible("Leave the example") == is_example
  for name in names {
    hand_to(tab, name)
    expect tab.is_visible("Your secret word") == is_example
    expect tab.is_visible("I forgot my word") == is_example
    tab.click("Leave")
  }
}

test "a bill that the example's budgets cover is shared out at one press" {
  tab = example_with_a_bill("1900")
  tab.click("Seal the rest")
  for (name, share) in [("Cara", 720), ("Dev", 300), ("Josie", 250), ("Theo", 630)] {
    look_in(tab, name)
    expect heading(tab) == "Your final share is ${share}"
    expect tab.is_visible("Take $1,180 out of the kitty") == (name == "Cara")
    tab.click("Close my envelope")
  }
}

// The plan took all of everybody's limit, so the bill is $42 too much.
test "one person can take the example from its plan to paid for" {
  tab = example_with_a_bill("2042")
  tab.click("Seal the rest")
  expect heading(tab) == "The limits can’t cover the bills"
  look_in(tab, "Josie")
  expect tab.texts(css(".gap strong")) == ["$45"] and tab.value("My limit") == "320"
  tab.type("My limit", "365")
  tab.click("Seal my figures")
  tab.click("Seal the rest")
  look_in(tab, "Josie")
  expect heading(tab) == "Your final share is $312"
  tab.click("Done")
  tab.click("Have the rest press “Done”")
  expect heading(tab) == "The party is paid for"
    and not tab.is_visible("Have the rest press “Done”")
}

test "the example's bills go when it becomes a real family" {
  tab = example_with_a_bill("2042")
  expect (tab.stored(:local, "party") else "").contains("The house")
  tab.click("Change the setup")
  tab.type("Sibling 2", "Dan")
  tab.click("Save and reopen")
  expect not (tab.stored(:local, "party") else "").contains("The house")
}

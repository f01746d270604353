import test_tabs { BrowserTab, css }
import ../steps { choose_words, fill_setup, hand_to, heading, named, problem, siblings }

with test_tabs

fn new_family() -> BrowserTab {
  tab = fill_setup()
  tab.click("Start passing it around")
  tab
}

fn expect_no_interview(tab: BrowserTab, names: [Text]) {
  for name in names {
    hand_to(tab, name)
    expect heading(tab) == "{name} has a word" and not tab.is_visible("Your secret word")
    tab.click("Go back")
  }
}

test "no interview opens until everybody has a word, and then each only to its owner's" {
  tab = new_family()
  choose_words(tab, ["Di", "Ann", "Cy"])
  if each(false, true) { tab.reload() }
  expect tab.texts(css(".envelopes small"))
    == ["Has a word", "Pick a word", "Has a word", "Has a word"]
  expect tab.is_visible("3 of 4 words chosen")
  expect_no_interview(tab, ["Ann", "Cy", "Di"])

  choose_words(tab, ["Ben"])
  expect tab.is_visible("0 of 4 sealed") and named(tab) == ""
  for name in siblings {
    hand_to(tab, name)
    for other in siblings.filter(it => it != name) + [name] {
      tab.type("Your secret word", "{other}!")
      tab.click("I’m {name}")
      expect problem(tab) == if other == name { "" } else { "That isn’t the word." }
    }

    expect heading(tab) == "If money were no object…"
    tab.click("Leave")
  }
}

test "a word is chosen on a private screen, and can't be blank" {
  tab = new_family()
  hand_to(tab, "Ann")
  tab.click("I’m Ann")
  expect tab.is_visible("For Ann’s eyes only")
  tab.type("Choose a secret word", each("", " ", "\u{a0}"))
  tab.click("Keep this word")
  expect problem(tab) == "Choose a secret word."
  tab.click("Leave")
  expect tab.is_visible("0 of 4 words chosen")
}

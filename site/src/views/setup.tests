import test_tabs { BrowserTab, css }
import ../steps {
  Script, answer_questions, choose_words, fill_setup, heading, interview, open_as, problem, start,
}

with test_tabs

fn dates(tab: BrowserTab) -> List<Text> { tab.texts(css(".dates li")) }

test "each sibling gets an envelope, which is still there after a reload" {
  tab = start(names: ["Di", " Ann ", "Cy", "Ben"])
  tab.reload()
  expect heading(tab) == "Who’ll go first?"
  expect tab.is_visible("Fifty years of Rose and Walter")
  expect tab.texts(css(".envelopes strong")) == ["Ann", "Ben", "Cy", "Di"]
}

test "a half-filled setup says what's missing" {
  tab = fill_setup(names: ["Ann", "Ben"])
  tab.click("Start passing it around")
  expect problem(tab) == "Name from 3 to 6 siblings."
  tab.type("Sibling 4", "ann")
  expect problem(tab) == "Two siblings have the same name. Add an initial to one."
  tab.type("Sibling 4", "Cy")
  tab.type("An hour’s work is worth", "")
  tab.click("Start passing it around")
  expect problem(tab) == "Say what an hour’s work is worth."
  tab.type("An hour’s work is worth", "15")
  tab.click("Start passing it around")
  expect tab.is_visible("0 of 3 words chosen")
}

test "the interview uses the family's currency and hourly rate" {
  tab = fill_setup()
  tab.type("Currency", "euros")
  tab.type("An hour’s work is worth", "35")
  tab.click("Start passing it around")
  choose_words(tab, ["Ann", "Ben", "Cy", "Di"])
  open_as(tab, "Ann")
  answer_questions(tab, Script { budget: 300 })
  tab.click("Back")
  expect tab.is_visible("Each hour on a job would count the same as paying €35.")
}

test "there's room for six siblings" {
  tab = fill_setup()
  for i, name in ["Ed", "Flo"] {
    tab.click("Add a sibling")
    tab.type("Sibling {i + 5}", name)
  }

  expect not tab.is_visible("Add a sibling")
  tab.click("Start passing it around")
  expect tab.is_visible("0 of 6 words chosen")
}

test "the dates follow the anniversary until they're changed by hand" {
  tab = fill_setup()
  expect dates(tab) == [4, 11, 18, 25].map(day => "Saturday, June {day}, 2044")
  for day in [4, 18, 25] { tab.click("Remove Saturday, June {day}, 2044") }
  for _ in 0..2 {
    tab.type("Another date", "2044-06-05")
    tab.click("Add date")
  }

  tab.type("The day of their fiftieth", "2044-09-01")
  tab.focus("Sibling 1")
  expect dates(tab) == ["Sunday, June 5, 2044", "Saturday, June 11, 2044"]
}

test "a date that's blank or past isn't added" {
  tab = fill_setup()
  tab.click("Add date")
  expect tab.is_visible("Pick a date first.")
  tab.type("Another date", "1960-01-01")
  tab.click("Add date")
  expect tab.is_visible("That day has gone by.") and dates(tab).size == 4
}

test "respelling a name asks before it erases that sibling's answers" {
  tab = start(names: ["Ann", "Bne", "Cy", "Di"])
  interview(tab, "Bne", Script { budget: 300 })
  tab.click("Change the setup")
  tab.type("Sibling 2", "Ben")
  tab.type("Sibling 4", "Dee")
  before = tab.stored(:local, "party")
  tab.click("Save and reopen")
  expect tab.is_visible("Erase the answers of Bne?")
  tab.click("Go back")
  expect tab.stored(:local, "party") == before and tab.value("Sibling 2") == "Ben"

  tab.click("Save and reopen")
  tab.click("Erase")
  expect tab.texts(css(".envelopes strong")) == ["Ann", "Ben", "Cy", "Dee"]
}

test "erasing asks first, and leaves nothing behind" {
  tab = start()
  tab.click("Erase everything")
  tab.click("Cancel")
  expect heading(tab) == "Who’ll go first?"
  tab.click("Erase everything")
  tab.click("Erase")
  expect heading(tab) == "A party we can all afford"
  expect tab.stored_keys(:local) == []
}

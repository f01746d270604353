// A question can be left open in one tab while the family changes in another.
import test_tabs { BrowserTab, css, open_tab }
import ./rules/helpers { cy_at_240, garden_lovers, planned }
import ./steps {
  Script, choose_words, hand_to, interview, kept_budget, look_over, open_as, open_family,
  seal_again, states,
}

with test_tabs

fn question(tab: BrowserTab) -> Text { tab.texts(css("dialog.confirm h2")).join("|") }

fn add_sibling(tab: BrowserTab, name: Str) {
  for button in ["Change the setup", "Add a sibling"] { tab.click(button) }
  tab.type("Sibling 5", name)
  tab.click("Save and reopen")
}

test "the question about Ben's answers goes when Al is added in another tab, and erases none" {
  set_time_limit(120s)
  tab = open_family(planned(cy_at_240()))
  hand_to(tab, "Ben")
  tab.click("I forgot my word")
  expect question(tab) == "Erase Ben’s answers?"
  add_sibling(open_tab("/"), "Al")
  expect question(tab) == ""
  expect states(tab) == ["Pick a word", "Has a word", "Has a word", "Has a word", "Has a word"]
  choose_words(tab, ["Al"])
  expect ["Ann", "Ben", "Cy", "Di"].map(name => kept_budget(tab, name))
    == ["2000", "2000", "240", "2000"]
}

test "the question about Di's answers goes when Ed joins in another tab, and Ed stays sealed" {
  set_time_limit(120s)
  tab = open_family(planned(cy_at_240()))
  tab.click("Change the setup")
  tab.type("Sibling 4", "Diane")
  tab.click("Save and reopen")
  expect question(tab) == "Erase the answers of Di?"
  other = open_tab("/")
  add_sibling(other, "Ed")
  choose_words(other, ["Ed"])
  interview(other, "Ed", Script { budget: 500 })
  expect question(tab) == ""
  expect tab.texts(css(".envelopes strong")) == ["Ann", "Ben", "Cy", "Di", "Ed"]
  expect states(tab) == List.filled(4, Text("Take your turn")) + ["Sealed"]
}

test "the question about leaving an interview goes when another tab seals, and nothing is kept" {
  set_time_limit(120s)
  tab = open_family(planned(cy_at_240()))
  for button in ["Reopen the questions", "Reopen"] { tab.click(button) }
  open_as(tab, "Cy")
  _ = look_over(tab, new_budget: "300")
  tab.click("Leave")
  expect question(tab) == "Leave without saving?"
  seal_again(open_tab("/"), names: ["Ann"])
  expect question(tab) == "" and tab.is_visible("1 of 4 sealed")
  expect kept_budget(tab, "Cy") == "240"
}

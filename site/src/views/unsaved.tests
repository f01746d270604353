import test_tabs { BrowserTab, css, open_tab }
import ../rules/helpers { cy_at_240, food_and_flowers, garden_lovers, planned }
import ../steps { forget_word, hand_to, open_as, open_family, pick }

with test_tabs

type Form = setup | celebration | word | interview | reply | bill | figures

fn open_form(form: Form) -> BrowserTab {
  if form is :bill | :figures {
    settling = open_family(planned(garden_lovers(), bills: food_and_flowers()))
    if form is :bill { settling.click("Edit Food") } else { open_as(settling, "Ben") }
    return settling
  }

  tab = open_tab("/")
  tab.click("Try an example family")
  if form is :reply { tab.click("Seal the rest") }
  if form is :word { forget_word(tab, "Cara") }
  if form is :word | :interview | :reply {
    hand_to(tab, "Cara")
    tab.click("I’m Cara")
  } else {
    tab.click("Change the setup")
    if form is :celebration { tab.click("Edit Garden party") }
  }

  tab
}

fn enter_something(tab: BrowserTab, form: Form) {
  match form {
    :setup => tab.type(each("Sibling 1", "An hour’s work is worth"), "35")
    :celebration => tab.type("Hours for Cooking", "9")
    :word => tab.type("Choose a secret word", "oak")
    :interview => pick(tab, "Garden party", "Rule it out")
    :reply => pick(tab, "Could you spend up to $80 more?", "No")
    :bill => tab.type("Who paid?", "Cy")
    :figures => tab.type("My limit", "2500")
  }
}

fn leave(tab: BrowserTab, form: Form) {
  match form {
    :setup => tab.click("Cancel")
    :celebration | :bill => tab.press("escape")
    :word | :interview | :reply | :figures => tab.click("Leave")
  }
}

fn headings(tab: BrowserTab) -> List<Text> { tab.texts(css("h1, h2")) }

test "every form asks before it's left, just when something would be lost" {
  form = each(Form.all)
  tab = open_form(form)
  in_form = headings(tab)
  if each(false, true) {
    enter_something(tab, form)
    leave(tab, form)
    tab.click("Stay")
    expect headings(tab) == in_form
    leave(tab, form)
    tab.click("Discard and leave")
  } else {
    leave(tab, form)
  }

  expect headings(tab) != in_form
  tab.reload()
  expect tab.browser_messages() == []
}

test "every form asks before a reload, just when something would be lost" {
  (form, is_touched) = (each(Form.all), each(false, true))
  tab = open_form(form)
  if is_touched { enter_something(tab, form) }
  tab.reload()
  expect tab.browser_messages().has("Leave site?") == is_touched
}

test "leaving a celebration's form keeps the half-done setup behind it, which asks in its turn" {
  tab = open_family(planned(cy_at_240()))
  tab.click("Change the setup")
  tab.type("Sibling 4", "Diane")
  tab.click("Edit Garden party")
  tab.type("Cost, in dollars", "950")
  tab.press("escape")
  tab.click("Discard and leave")
  expect tab.count(css("dialog")) == 0 and tab.value("Sibling 4") == "Diane"
  expect tab.texts(css(".ideas small"))[2] == "Our parents’ town · $900 · 20 hours"
  tab.click("Cancel")
  expect tab.is_visible("Leave without saving?")
}

test "a private figure that was left half typed isn't quoted on the shared screen" {
  (form, field) = each((Form.interview, "The most I can spend"), (Form.figures, "My limit"))
  tab = open_form(form)
  if form is :interview {
    for _ in 0..3 { tab.click("Next") }
  }

  tab.type(field, "2012.50")
  leave(tab, form)
  always(() => not tab.screen().contains("“2012"), () => tab.click("Discard and leave"))
  expect tab.count(css(".tally")) == 1 and not tab.screen().contains("2012")
}

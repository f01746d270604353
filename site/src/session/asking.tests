// A question can be left open in one tab while the family changes in another.
import json
import test_tabs { BrowserTab, css, open_tab }
import ../rules/gathering { Figures, Gathering }
import ../rules/helpers {
  bill, cy_at_240, food_and_flowers, lock_at, planned, seal_as_they_stand, settling, usual_party,
}
import ../rules/party { Party }
import ../steps {
  Script, add_bill, as_saved, choose_words, edit_bill, expect_refusal, hand_to, interview,
  kept_budget, look_over, open_as, open_family, seal_again, states,
}
import ./family { Saved }

with test_tabs

fn asked(tab: BrowserTab) -> Text { tab.texts(css("dialog.confirm h2")).join("|") }

fn add_sibling(tab: BrowserTab, name: Str) {
  for button in ["Change the setup", "Add a sibling"] { tab.click(button) }
  tab.type("Sibling 5", name)
  tab.click("Save and reopen")
}

test "the question about Ben's answers goes when Al is added in another tab, and erases none" {
  set_time_limit(120s)
  tab = open_family(planned(cy_at_240()))
  hand_to(tab, "Ben")
  tab.click("I forgot my word")
  expect asked(tab) == "Erase Ben’s answers?"
  add_sibling(open_tab("/"), "Al")
  expect asked(tab) == ""
  expect states(tab) == ["Pick a word", "Has a word", "Has a word", "Has a word", "Has a word"]
  choose_words(tab, ["Al"])
  expect ["Ann", "Ben", "Cy", "Di"].map(name => kept_budget(tab, name))
    == ["2000", "2000", "240", "2000"]
}

test "the question about Di's answers goes when Ed joins in another tab, and Ed stays sealed" {
  set_time_limit(120s)
  tab = open_family(planned(cy_at_240()))
  rename_di(tab)
  expect asked(tab) == "Erase the answers of Di?"
  other = open_tab("/")
  add_sibling(other, "Ed")
  choose_words(other, ["Ed"])
  interview(other, "Ed", Script { budget: 500 })
  expect asked(tab) == ""
  expect tab.texts(css(".envelopes strong")) == ["Ann", "Ben", "Cy", "Di", "Ed"]
  expect states(tab) == List.filled(4, Text("Take your turn")) + ["Sealed"]
}

test "the question about leaving an interview goes when another tab seals, and nothing is kept" {
  set_time_limit(120s)
  tab = open_family(planned(cy_at_240()))
  for button in ["Reopen the questions", "Reopen"] { tab.click(button) }
  open_as(tab, "Cy")
  _ = look_over(tab, new_budget: "300")
  tab.click("Leave")
  expect asked(tab) == "Leave without saving?"
  seal_again(open_tab("/"), names: ["Ann"])
  expect asked(tab) == "" and tab.is_visible("1 of 4 sealed")
  expect kept_budget(tab, "Cy") == "240"
}

type Question = forget | rename | reopen | erase | new_bill | removal | new_amount | go_round

// Opens the question, and returns the button that says yes to it.
fn raise(tab: BrowserTab, question: Question) -> Text {
  match question {
    :forget => {
      hand_to(tab, "Ben")
      tab.click("I forgot my word")
    }
    :rename => rename_di(tab)
    :reopen => tab.click("Reopen the questions")
    :erase => tab.click("Erase everything")
    :new_bill => add_bill(tab, "Ice", "7", "Cy")
    :removal => tab.click("Remove Food")
    :new_amount => edit_bill(tab, "Food", amount: "650")
    :go_round => tab.click("Go round again")
  }

  match question {
    :forget | :rename | :erase => "Erase"
    :reopen => "Reopen"
    else => "Unseal"
  }
}

fn rename_di(tab: BrowserTab) {
  tab.click("Change the setup")
  tab.type("Sibling 4", "Diane")
  tab.click("Save and reopen")
}

// The last of these leaves the shared screen just as it was.
type Elsewhere = newcomer | forgotten_word | reopening | late_bill | done | erasure | other_figures

fn changed(take gathering: Gathering, change: Elsewhere) -> Saved {
  party = usual_party()
  match change {
    :newcomer =>
      gathering = gathering.reopened(Party { ..party, siblings: [Text("Al")] + party.siblings })
    :forgotten_word => gathering.forget(2)
    :reopening => gathering = gathering.reopened(party)
    :late_bill => expect gathering.set_bills(food_and_flowers() + [bill("Candles", 60)])
    :done => expect gathering.mark_done(1, lock_at(gathering, 1))
    :erasure => return Saved {}
    :other_figures => {
      gathering.go_round_again()
      figures = Figures { fare: 30, limit: 2000, put_in: 0 }
      expect gathering.seal_figures(0, lock_at(gathering, 0), figures)
      seal_as_they_stand(edit gathering)
    }
  }

  Saved { gathering }
}

test "whatever another tab changes, an open question goes, and nothing comes of it" {
  set_time_limit(240s)
  tab = open_family(settling(true))
  _ = raise(tab, each(Question.all))
  expect tab.count(css("dialog.confirm")) == 1
  stored = json.encode(changed(settling(true), each(Elsewhere.all)))
  tab.store(:local, "party", stored)
  expect tab.count(css("dialog")) == 0 and tab.stored(:local, "party") == stored
}

test "whatever change a tab has missed, a yes to its question does nothing, and it says so" {
  set_time_limit(240s)
  tab = open_family(settling(true))
  yes = raise(tab, each(Question.all))
  expect_refusal(tab, yes, json.encode(changed(settling(true), each(Elsewhere.all))))
  expect tab.count(css("dialog")) == 0
}

test "a question that's asked again after another tab's change is acted on" {
  set_time_limit(120s)
  question = each(Question.all)
  tab = open_family(settling(true))
  yes = raise(tab, question)
  stored = json.encode(changed(settling(true), :done))
  is_heard = each(false, true)
  tab.store(:local, "party", stored, is_heard: is_heard)
  if not is_heard { tab.click(yes) }
  tab.click(raise(tab, question))
  expect tab.stored(:local, "party") != stored
}

test "a warning that was open while another tab added a bill removes none" {
  var gathering = settling(true)
  tab = open_family(gathering)
  button = raise(tab, :removal)
  expect tab.is_visible(button)
  expect gathering.set_bills(food_and_flowers() + [bill("Candles", 60)])
  tab.store(:local, "party", as_saved(gathering))
  expect not tab.is_visible(button)
  expect tab.texts(css(".bills strong")) == ["Food", "Flowers", "Candles"]
}

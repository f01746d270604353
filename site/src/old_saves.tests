// Earlier versions of the page wrote the files in old_saves/.
import test_tabs { BrowserTab, css, open_tab }
import ./steps {
  Script, add_bill, choose_words, final_parts, generous, forget_word, hand_to, heading, interview,
  kept_budget, named, open_as, open_saved, press_done, seal_again, seal_figures, shares,
}

with test_tabs

// These two are from when words were still chosen at the end of an interview.
const ann_sealed: Str = embed "old_saves/ann_sealed.json"

// Everybody voted to count travel and to show the shares, and Ben's fare is $136.
const planned: Str = embed "old_saves/planned.json"

// These two are from when a tie went by the listed price. All love the garden party and the dinner,
// and nobody will cook or decorate. In the second, Ann has conceded a date, and Di has yet to
// reply.
const dearer_tie: Str = embed "old_saves/dearer_tie.json"
const tie_in_second_round: Str = embed "old_saves/tie_in_second_round.json"

test "an old family keeps its seals and words, and the rest have their first choosing" {
  set_time_limit(120s)
  tab = open_saved(ann_sealed)
  expect tab.is_visible("1 of 4 words chosen") and named(tab) == ""
  hand_to(tab, "Ann")
  expect heading(tab) == "Ann has a word"
  tab.click("Go back")

  choose_words(tab, ["Ben", "Cy", "Di"])
  expect tab.texts(css(".envelopes small"))
    == ["Sealed", "Take your turn", "Take your turn", "Take your turn"]
  expect named(tab) == ""
  expect kept_budget(tab, "Ann") == "2000"

  for name in ["Ben", "Cy", "Di"] { interview(tab, name, generous()) }
  expect heading(tab) == "Every envelope is sealed"
}

test "an old plan opens with the same envelopes, and no share on the shared screen" {
  tab = open_saved(planned)
  expect heading(tab) == "Garden party" and tab.is_visible("Saturday, June 11, 2044")
  expect tab.count(css(".shares")) == 0
  expect tab.is_visible("The shares are in your envelopes. Together they come to exactly $900.")
  expect shares(tab) == ["$259", "$123", "$259", "$259"]
}

test "an old plan can be settled up" {
  set_time_limit(120s)
  tab = open_saved(planned)
  tab.click("Settle up")
  add_bill(tab, "All", "1000", "Ann")
  seal_figures(tab)
  expect final_parts(tab) == [
    "$284: Take $716 out of the kitty",
    "$148: Put $148 into the kitty",
    "$284: Put $284 into the kitty",
    "$284: Put $284 into the kitty",
  ]
}

fn expect_the_old_plan(tab: BrowserTab) {
  expect heading(tab) == "Garden party" and tab.texts(css(".total span")) == ["To share", "$1,700"]
  expect shares(tab) == ["$487", "$487", "$240", "$486"]
  expect tab.has_text(css("main"), "was chosen, and the lower listed price in a tie.")
}

fn expect_the_new_plan(tab: BrowserTab) {
  tab.click("We’re all here")
  expect heading(tab) == "Dinner in a private room"
  expect shares(tab) == ["$387", "$387", "$240", "$386"]
  expect tab.has_text(css("main"), "was chosen, and the cheaper in a tie.")
}

test "an old plan that won a tie by its listed price is kept, all through settling up" {
  set_time_limit(120s)
  tab = open_saved(dearer_tie)
  expect_the_old_plan(tab)
  tab.click("Settle up")
  add_bill(tab, "All", "1000", "Ann")
  tab.reload()
  seal_figures(tab)
  press_done(tab, ["Ben"])
  for button in ["Go round again", "Unseal"] { tab.click(button) }
  tab.reload()
  tab.click("Back to the plan")
  expect_the_old_plan(tab)
}

test "once an old plan is reopened, a tie goes by the amount to share" {
  set_time_limit(120s)
  tab = open_saved(dearer_tie)
  buttons =
    each(["Reopen the questions", "Reopen"].list(), ["Change the setup", "Save and reopen"].list())
  for button in buttons { tab.click(button) }
  seal_again(tab)
  expect_the_new_plan(tab)
}

test "a forgotten word takes an old plan back too" {
  set_time_limit(120s)
  tab = open_saved(dearer_tie)
  forget_word(tab, "Di")
  choose_words(tab, ["Di"])
  picks: List<(Text, Text)> = [
    ("Garden party", "Love it"),
    ("Dinner in a private room", "Love it"),
    ("Cooking", "Not me"),
    ("Decorating", "Not me"),
  ]
  interview(tab, "Di", Script { budget: 2000, picks })
  seal_again(tab, names: ["Ann", "Ben", "Cy"])
  expect_the_new_plan(tab)
}

test "an old family that had no plan yet gets the one with less to share" {
  set_time_limit(120s)
  tab = open_saved(tie_in_second_round)
  open_as(tab, "Di")
  tab.click("Seal my reply")
  expect_the_new_plan(tab)
}

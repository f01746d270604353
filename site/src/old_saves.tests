// The page wrote the files in old_saves/ when words were still chosen at the end of an interview.
import test_tabs { BrowserTab, css, open_tab }
import ./steps {
  add_bill, choose_words, final_parts, generous, hand_to, heading, interview, named, open_as,
  seal_figures, shares,
}

with test_tabs

const ann_sealed: [u8] = embed "old_saves/ann_sealed.json"

// Everybody voted to count travel and to show the shares, and Ben's fare is $136.
const planned: [u8] = embed "old_saves/planned.json"

fn open_saved(saved: [u8]) -> BrowserTab {
  tab = open_tab("/")
  tab.store(:local, "party", saved.utf8_lossy())
  tab.reload()
  tab
}

test "an old family keeps its seals and words, and the rest have their first choosing" {
  set_time_limit(120s)
  tab = open_saved(ann_sealed)
  expect tab.is_visible("1 of 4 words chosen") and named(tab) == ""
  hand_to(tab, "Ann")
  expect heading(tab) == "Ann has a word"
  tab.click("Go back")

  choose_words(tab, ["Ben", "Cy", "Di"])
  expect tab.texts(css(".envelopes small"))
    == ["Sealed", "Take your turn", "Take your turn", "Take your turn"]
  expect named(tab) == ""
  open_as(tab, "Ann")
  for _ in 0..3 { tab.click("Next") }
  expect tab.value("The most I can spend") == "2000"
  tab.click("Leave")

  for name in ["Ben", "Cy", "Di"] { interview(tab, name, generous()) }
  expect heading(tab) == "Every envelope is sealed"
}

test "an old plan opens with the same envelopes, and no share on the shared screen" {
  tab = open_saved(planned)
  expect heading(tab) == "Garden party" and tab.is_visible("Saturday, June 11, 2044")
  expect tab.count(css(".shares")) == 0
  expect tab.is_visible("The shares are in your envelopes. Together they come to exactly $900.")
  expect shares(tab) == ["$259", "$123", "$259", "$259"]
}

test "an old plan can be settled up" {
  set_time_limit(120s)
  tab = open_saved(planned)
  tab.click("Settle up")
  add_bill(tab, "All", "1000", "Ann")
  seal_figures(tab)
  expect final_parts(tab) == [
    "$284: Take $716 out of the kitty",
    "$148: Put $148 into the kitty",
    "$284: Put $284 into the kitty",
    "$284: Put $284 into the kitty",
  ]
}

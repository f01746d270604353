import test_tabs { BrowserTab, css, open_tab }
import ./rules/gathering { Gathering }
import ./rules/helpers { bill, cy_at_240, easygoing, idea, party_with, planned, with_words }
import ./rules/party { Job, Money, Party, Task }
import ./rules/seat { lock_for }
import ./steps {
  add_bill, as_saved, choose_words, edit_bill, example_with_a_bill, forget_word, hand_to, heading,
  open_as, open_family, seal_figures,
}

with test_tabs

// Six siblings with long names, and eight ideas that each have five jobs and cost about a million.
fn largest_gathering() -> Gathering {
  tasks = Job.all[..5].map(job => Task { job, hours: 3, hire: 50 })
  ideas = List.filled_by(
    8,
    i => idea("Extravaganza".repeat(4) + "{i}", Money(1_000_000 - i), tasks: tasks),
  )
  siblings = List.filled_by(6, i => "Wolfeschlegelsteinhausen{i}")
  party = Party { ..party_with(ideas), siblings }
  var gathering = with_words(party, siblings.map(name => lock_for("{name}!")))
  for seat, name in siblings {
    expect gathering.answer(seat, lock_for("{name}!"), easygoing(party, 1_000_000, hours: 999))
  }

  gathering
}

fn fits_the_screen(tab: BrowserTab) -> Bool { not tab.overflows_horizontally(css("html")) }

test "the first screen says what the page is for" {
  expect heading(open_tab("/")) == "A party we can all afford"
}

// The scripts in test/ can't call the rules, so they start from this.
const scripts_family: Str = embed "../../test/family.json"

test "the scripts' family is just what the page saves today" {
  expect scripts_family.trim() == as_saved(planned(cy_at_240()))
}

test "the largest family gets its plan, and it fits a small phone" {
  set_time_limit(120s)
  tab = open_family(largest_gathering())
  tab.resize(320, 640)
  expect tab.texts(css(".total span")) == ["To share", "$999,993"] and fits_the_screen(tab)
  open_as(tab, "Wolfeschlegelsteinhausen0")
  expect heading(tab) == "Your share is $166,666" and fits_the_screen(tab)
}

test "the largest family's new words fit a small phone" {
  set_time_limit(120s)
  gathering = largest_gathering()
  names = gathering.party.siblings
  tab = open_family(gathering)
  tab.resize(320, 640)
  for name in names { forget_word(tab, name) }
  expect tab.is_visible("0 of 6 words chosen") and fits_the_screen(tab)
  choose_words(tab, names)
  expect tab.is_visible("0 of 6 sealed") and fits_the_screen(tab)
  expect names.all(name => tab.has_text(css(".new-words"), name))
}

test "the largest family settles 30 bills that come to a million, on a small phone" {
  set_time_limit(240s)
  var gathering = largest_gathering()
  names = copy gathering.party.siblings
  expect gathering.set_bills(List.filled(29, bill("Extravagance".repeat(4), 1, payer: names[5])))
  tab = open_family(gathering)
  tab.resize(320, 640)
  add_bill(tab, "Hall", "999,971", names[0])
  expect fits_the_screen(tab)
  open_as(tab, names[0])
  expect fits_the_screen(tab)
  tab.click("Leave")
  seal_figures(tab, names: names)
  open_as(tab, names[0])
  expect tab.is_visible("Take $833,304 out of the kitty") and fits_the_screen(tab)
  tab.click("Done")
  expect tab.is_visible("1 of 6 done") and fits_the_screen(tab)
  edit_bill(tab, "Hall", payer: names[1])
  expect tab.is_visible("0 of 6 done")
  open_as(tab, names[0])
  expect tab.is_visible("Put $999,971 into the kitty")
}

test "the setup and every question fit a small phone" {
  tab = open_tab("/")
  tab.resize(320, 640)
  expect fits_the_screen(tab)
  tab.click("Try an example family")
  tab.click("Change the setup")
  expect fits_the_screen(tab)
  tab.click("Cancel")
  hand_to(tab, "Josie")
  tab.click("I’m Josie")
  for _ in 0..6 {
    expect fits_the_screen(tab)
    tab.click("Next")
  }
}

test "nothing breaks when somebody presses things at random" {
  set_time_limit(120s)
  skips: List<Text> = ["Try an example family", "Seal the rest", "Have the rest say yes"]
  depth = each(0..=3)
  tab = open_tab("/")
  for button in skips[..depth] { tab.click(button) }
  tab.run_random_steps(80)
}

test "nothing breaks when somebody settles up at random" {
  set_time_limit(120s)
  tab = example_with_a_bill("1900")
  if each(false, true) { tab.click("Seal the rest") }
  tab.run_random_steps(80)
}

// Things that a family does with the page, for the page tests to share.
import json
import test_tabs { BrowserTab, css, in_row, open_tab }
import ./rules/gathering { Gathering }
import ./rules/ideas { usual_ideas }
import ./rules/party { Job }

pub fn heading(tab: BrowserTab) -> Text { tab.texts(css("h1")).join("|") }

pub fn problem(tab: BrowserTab) -> Text { tab.texts(css(".problem")).join("|") }

// Who is said to have a new word.
pub fn named(tab: BrowserTab) -> Text { tab.texts(css(".new-words strong")).join("|") }

// Fills in the setup, which then has the Saturdays from June 4 to June 25, 2044.
pub fn fill_setup(names: [Str] = ["Ann", "Ben", "Cy", "Di"]) -> BrowserTab {
  tab = open_tab("/")
  tab.click("Plan ours")
  tab.type("The day of their fiftieth", "2044-06-14")
  tab.type("Whose anniversary is it?", "Rose and Walter")
  for i, name in names { tab.type("Sibling {i + 1}", name) }
  tab
}

// Goes on until everybody has a word, and the interviews can begin.
pub fn start(names: [Str] = ["Ann", "Ben", "Cy", "Di"]) -> BrowserTab {
  tab = fill_setup(names: names)
  tab.click("Start passing it around")
  choose_words(tab, tab.texts(css(".envelopes strong")))
  tab
}

// What somebody says in their interview. `picks` has a question's label and the answer to it, for
// those where they don't give the easygoing one.
pub data Script {
  budget: Int,
  hours: Int = 20,
  // To the parents' town, the city and the lake. None stands for "Can’t go".
  fares: List<Int?> = [0, 0, 0],
  picks: List<(Text, Text)> = [],
}

pub const travel_vote = "Should travel count toward a share?"
pub const work_vote = "Should work count toward a share?"
pub const shares_vote = "May everybody see the shares?"

// Has plenty to give, loves the garden party, and votes to count travel and to show the shares.
pub fn generous(fare: Int = 0) -> Script {
  picks: List<(Text, Text)> = [
    ("Garden party", "Love it"),
    (travel_vote, "Yes"),
    (shares_vote, "Yes"),
  ]
  Script { budget: 2000, fares: [fare, 0, 0], picks }
}

pub fn pick(tab: BrowserTab, question: Str, answer: Str) {
  tab.click(css("[aria-label=\"{question}\"] label", text: answer))
}

fn pick_all(tab: BrowserTab, script: Script, questions: [Text], usual: Str) {
  for question in questions {
    pick(tab, question, script.picks.first_where(it => it.0 == question)?.1 else usual)
  }

  tab.click("Next")
}

pub fn hand_to(tab: BrowserTab, name: Str) { tab.click(in_row(name, css(".envelopes button"))) }

// Everybody's secret word is their name, with an "!".
pub fn choose_words(tab: BrowserTab, names: [Text]) {
  for name in names {
    hand_to(tab, name)
    tab.click("I’m {name}")
    tab.type("Choose a secret word", "{name}!")
    tab.click("Keep this word")
  }
}

pub fn forget_word(tab: BrowserTab, name: Str) {
  hand_to(tab, name)
  tab.click("I forgot my word")
  tab.click("Erase")
}

pub fn open_as(tab: BrowserTab, name: Str) {
  hand_to(tab, name)
  tab.type("Your secret word", "{name}!")
  tab.click("I’m {name}")
}

// Answers every question, and stops at the last step.
pub fn answer_questions(tab: BrowserTab, script: Script) {
  pick_all(tab, script, usual_ideas.map(idea => idea.name), "Fine")
  pick_all(tab, script, [4, 11, 18, 25].map(day => "Saturday, June {day}, 2044"), "I’m free")
  for i, place in ["Our parents’ town", "The city", "The lake"] {
    if script.fares[i] is some(fare) {
      tab.type("Cost for {place}", "{fare}")
    } else {
      tab.click(in_row(place, "Can’t go"))
    }
  }

  tab.click("Next")
  tab.type("The most I can spend", "{script.budget}")
  tab.click("Next")
  tab.type(css(".hours input"), "{script.hours}")
  pick_all(tab, script, Job.all.map(job => Text(job.label)), "If needed")
  pick_all(tab, script, [travel_vote, work_vote, shares_vote], "No")
}

pub fn interview(tab: BrowserTab, name: Str, script: Script) {
  open_as(tab, name)
  answer_questions(tab, script)
  tab.click("Seal my answers")
}

pub const siblings: List<Text> = ["Ann", "Ben", "Cy", "Di"]

// Goes through an open interview that has every answer, and stops at the last step. It returns the
// budget that it found.
pub fn look_over(tab: BrowserTab, new_budget: Str? = none) -> Text {
  for _ in 0..3 { tab.click("Next") }
  budget = tab.value("The most I can spend")
  if new_budget is some(typed) { tab.type("The most I can spend", typed) }
  for _ in 0..3 { tab.click("Next") }
  expect heading(tab) == "Seal your envelope"
  budget
}

pub fn kept_budget(tab: BrowserTab, name: Str) -> Text {
  open_as(tab, name)
  budget = look_over(tab)
  tab.click("Leave")
  budget
}

// Each seals their kept answers as they stand.
pub fn seal_again(tab: BrowserTab, names: [Text] = siblings) {
  for name in names {
    open_as(tab, name)
    _ = look_over(tab)
    tab.click("Seal my answers")
  }
}

// Runs the whole first round, with a script for each of the four names.
pub fn first_round(scripts: [Script], order: [Int] = [0, 1, 2, 3]) -> BrowserTab {
  tab = start()
  for seat in order { interview(tab, siblings[seat], scripts[seat]) }
  tab
}

// What each sibling's envelope says below its name.
pub fn states(tab: BrowserTab) -> List<Text> { tab.texts(css(".envelopes small")) }

// The heading of each sibling's envelope.
pub fn shares(tab: BrowserTab) -> List<Text> {
  siblings.map(name => {
    open_as(tab, name)
    share = heading(tab).replace("Your share is ", "")
    tab.click("Close my envelope")
    share
  })
}

// Opens the page on whatever text the browser's storage holds.
pub fn open_saved(saved: Str) -> BrowserTab {
  tab = open_tab("/")
  tab.store(:local, "party", saved)
  tab.reload()
  tab
}

pub fn as_saved(gathering: Gathering) -> Text { "\{\"gathering\":{json.encode(gathering)}}" }

pub fn open_family(gathering: Gathering) -> BrowserTab { open_saved(as_saved(gathering)) }

// Another tab saves something while this one is frozen. The button then changes nothing, and the
// page says so.
pub fn expect_refusal(tab: BrowserTab, button: Str, saved_meanwhile: Str) {
  tab.store(:local, "party", saved_meanwhile, is_heard: false)
  tab.click(button)
  expect tab.stored(:local, "party") == saved_meanwhile
  expect tab.is_visible("That wasn’t saved, because another tab had changed things. Try it again.")
}

pub fn add_bill(tab: BrowserTab, description: Str, amount: Str, payer: Str) {
  tab.click("Add a bill")
  tab.type("What was it for?", description)
  tab.type("Amount, in dollars", amount)
  tab.type("Who paid?", payer)
  tab.click("Save")
}

// Takes the example family to its plan, and enters one bill, which Cara paid.
pub fn example_with_a_bill(amount: Str) -> BrowserTab {
  tab = open_tab("/")
  tab.click("Try an example family")
  for button in ["Seal the rest", "Have the rest say yes", "We’re all here", "Settle up"] {
    tab.click(button)
  }

  add_bill(tab, "The house", amount, "Cara")
  tab
}

// Saves the bill that's called `was`, with whatever is given in place of what it had.
pub fn edit_bill(
  tab: BrowserTab,
  was: Str,
  description: Str? = none,
  amount: Str? = none,
  payer: Str? = none,
) {
  tab.click("Edit {was}")
  if description is some(typed) { tab.type("What was it for?", typed) }
  if amount is some(typed) { tab.type("Amount, in dollars", typed) }
  if payer is some(typed) { tab.type("Who paid?", typed) }
  tab.click("Save")
}

// Each bill's description, payer and amount.
pub fn bills_shown(tab: BrowserTab) -> List<Text> {
  tab.texts(css(".bills strong, .bills small, .bills li > span")).chunks(3).map(it => it.join(", "))
}

// The planned cost, and then the total of the bills.
pub fn totals(tab: BrowserTab) -> List<Text> { tab.texts(css(".totals dd")) }

// Each seals their figures as they stand.
pub fn seal_figures(tab: BrowserTab, names: [Text] = siblings) {
  for name in names {
    open_as(tab, name)
    tab.click("Seal my figures")
  }
}

pub fn press_done(tab: BrowserTab, names: [Text]) {
  for name in names {
    open_as(tab, name)
    tab.click("Done")
  }
}

// The final share and the instruction in each sibling's envelope.
pub fn final_parts(tab: BrowserTab, names: [Text] = siblings) -> List<Text> {
  names.map(name => {
    open_as(tab, name)
    part = tab.texts(css("h1, h2")).join(": ").replace("Your final share is ", "")
    tab.click("Close my envelope")
    part
  })
}

pub fn copied(tab: BrowserTab) -> Text {
  tab.click("Copy for the family chat")
  tab.copied() else ""
}

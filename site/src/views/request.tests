import test_tabs { BrowserTab, css }
import ../steps { Script, first_round, heading, open_as, pick, problem, shares }

with test_tabs

const second_round = "You’re close. Once more around"

// Everybody loves the dinner, which costs $1,400. They have $1,358 between them.
fn short_of_money() -> BrowserTab {
  first_round([100, 300, 400, 558].map(budget => {
    Script { budget, picks: [("Dinner in a private room", "Love it")] }
  }))
}

// Gives the same answer to all that's asked, and returns the questions.
fn reply(tab: BrowserTab, name: Str, answer: Str) -> List<Text> {
  open_as(tab, name)
  questions = tab.texts(css(".question strong"))
  for it in questions { pick(tab, it, answer) }
  tab.click("Seal my reply")
  questions
}

test "a small yes brings the favorite within reach, and only what's needed is taken" {
  set_time_limit(120s)
  tab = short_of_money()
  expect heading(tab) == second_round
  expect reply(tab, "Di", "Yes") == ["Could you spend up to $45 more?"]
  expect reply(tab, "Ann", "No") == ["Could you spend up to $15 more?"]
  expect tab.is_visible("2 of 4 sealed")
  _ = reply(tab, "Ben", "No")
  _ = reply(tab, "Cy", "Yes")
  tab.click("We’re all here")
  expect heading(tab) == "Dinner in a private room"
  expect shares(tab) == ["$100", "$300", "$421", "$579"]
  open_as(tab, "Cy")
  expect tab.is_visible("The $400 you offered, and $21 of the extra you agreed to")
}

test "a yes that isn't enough lapses" {
  set_time_limit(120s)
  tab = short_of_money()
  _ = reply(tab, "Ann", "Yes")
  for name in ["Ben", "Cy", "Di"] { _ = reply(tab, name, "No") }
  tab.click("We’re all here")
  expect heading(tab) == "Cake and old photos"
  expect shares(tab) == ["$30", "$30", "$30", "$30"]
}

test "the shared screen doesn't show how somebody replied, and a reply can be changed" {
  set_time_limit(120s)
  tab = short_of_money()
  _ = reply(tab, "Di", "Yes")
  after_yes = tab.screen()
  _ = reply(tab, "Di", "No")
  expect tab.screen() == after_yes
  for name in ["Ann", "Ben", "Cy"] { _ = reply(tab, name, "No") }
  tab.click("We’re all here")
  expect heading(tab) == "Cake and old photos"
}

test "a reply can't be left blank" {
  set_time_limit(120s)
  tab = short_of_money()
  open_as(tab, "Ann")
  tab.click("Seal my reply")
  expect problem(tab) == "Answer yes or no to each."
  tab.click("Leave")
  expect tab.is_visible("0 of 4 sealed")
}

// Only Ann has any time, and the slideshow needs an hour more than she has. Ben can make only
// June 25, at a pinch. Cy and Di are asked nothing.
test "hours and dates can each be given or refused" {
  set_time_limit(120s)
  (for_ann, for_ben) = each(("Yes", "Yes"), ("No", "Yes"), ("Yes", "No"))
  var busy = [4, 11, 18].map(day => ("Saturday, June {day}, 2044", Text("I can’t")))
  busy.push(("Saturday, June 25, 2044", "At a pinch"))
  idle = Script { budget: 100, hours: 0 }
  tab = first_round([Script { ..idle, hours: 3 }, Script { ..idle, picks: busy }, idle, idle])

  open_as(tab, "Cy")
  expect heading(tab) == "There’s nothing to ask of you"
  tab.click("Seal my reply")
  expect reply(tab, "Ann", for_ann) == ["Could you give up to 1 hour more?"]
  expect reply(tab, "Ben", for_ben) == ["Could you make Saturday, June 25, 2044?"]
  expect heading(tab) == second_round
  expect reply(tab, "Di", "No") == []
  tab.click("We’re all here")

  if for_ann == "No" or for_ben == "No" {
    expect heading(tab) == "Nothing fits everybody yet"
    return
  }

  expect tab.texts(css(".when")) == ["Saturday, June 25, 2044"]
  expect tab.texts(css(".jobs strong")) == ["Hired help", "Ann"]
}

// Ben's fare to the parents' town is $30 over his limit, which sets aside the three ideas there.
test "a date is all that's asked when it's enough, and the ideas that fit on it say so" {
  set_time_limit(120s)
  loves: List<(Text, Text)> = [("Garden party", "Love it"), ("Dinner in a private room", "Love it")]
  var busy = [4, 18, 25].map(day => ("Saturday, June {day}, 2044", Text("I can’t")))
  busy.push(("Saturday, June 11, 2044", "At a pinch"))
  easy = Script { budget: 2000, picks: loves }
  ben = Script { budget: 300, fares: [330, 0, 0], picks: loves + busy }
  tab = first_round([easy, ben, easy, easy])

  expect reply(tab, "Ben", "Yes") == ["Could you make Saturday, June 11, 2044?"]
  for name in ["Ann", "Cy", "Di"] { expect reply(tab, name, "Yes") == [] }
  tab.click("We’re all here")
  expect heading(tab) == "Dinner in a private room"
  expect tab.texts(css(".when")) == ["Saturday, June 11, 2044"]
  expect shares(tab) == ["$367", "$300", "$367", "$366"]
  expect tab.texts(css(".tested small"))
    == ["Set aside", "Set aside", "Set aside", "Chosen", "Also fits", "Also fits"]
}

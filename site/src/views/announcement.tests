import test_tabs { BrowserTab, css }
import ../steps {
  Script, first_round, answer_questions, generous, heading, interview, open_as, seal_again, shares,
  shares_vote, start, travel_vote, work_vote,
}

with test_tabs

// Everybody loves the garden party, which costs $900, and votes yes to everything. Nobody will
// decorate, so that's hired for $200. Ben can't make June 11, and his fare is $100. The jobs give
// Ann 8 hours, Ben 2, Cy 3 and Di 3, which at $20 an hour come to $160, $40, $60 and $60.
fn family(cy_budget: Int = 500) -> List<Script> {
  common: List<(Text, Text)> = [
    ("Garden party", "Love it"),
    ("Decorating", "Not me"),
    (travel_vote, "Yes"),
    (work_vote, "Yes"),
    (shares_vote, "Yes"),
  ]
  away: List<(Text, Text)> = [
    ("Giving the toast", "Gladly"),
    ("Saturday, June 11, 2044", "I can’t"),
  ]
  [
    Script { budget: 400, hours: 10, picks: common + [("Cooking", "Gladly")] },
    Script { budget: 450, fares: [100, 20, none], picks: common + away },
    Script { budget: cy_budget, picks: common + [("Sending the invitations", "Gladly")] },
    Script { budget: 600, picks: common + [("Cleaning up", "Gladly")] },
  ]
}

// Di votes against counting travel, so that the shares can be shown.
fn without_travel(take scripts: List<Script>) -> List<Script> {
  scripts[3].picks.insert(0, (travel_vote, "No"))
  scripts
}

fn revealed(scripts: [Script], order: [Int] = [0, 1, 2, 3]) -> BrowserTab {
  tab = first_round(scripts, order: order)
  expect heading(tab) == "Every envelope is sealed"
  tab.click("We’re all here")
  tab
}

fn widths(tab: BrowserTab, sheet: Str) -> List<Text?> {
  ["main", "other"].map(part => tab.attribute(css(".{sheet} .gauge .{part}"), "style"))
}

test "the plan shows the celebration, its date, its jobs, its costs and the shares" {
  set_time_limit(120s)
  tab = revealed(without_travel(family()))
  expect heading(tab) == "Garden party"
  expect tab.texts(css(".when, .where")) == ["Saturday, June 18, 2044", "Our parents’ town"]
  expect tab.texts(css(".jobs .words span"))
    == ["Sending the invitations", "Cooking", "Decorating", "Giving the toast", "Cleaning up"]
  expect tab.texts(css(".jobs small")) == ["3 hours", "8 hours", "4 hours", "2 hours", "3 hours"]
  expect tab.texts(css(".jobs strong")) == ["Cy", "Ann", "Hired help", "Ben", "Di"]
  expect tab.texts(css(".costs span"))
    == ["Garden party", "$900", "Decorating, hired", "$200", "To share", "$1,100"]

  // With $320 of work, each sibling gives $355 in all.
  expect tab.texts(css(".shares span"))
    == ["Ann", "$195", "Ben", "$315", "Cy", "$295", "Di", "$295"]
  expect tab.texts(css(".tested small"))
    == ["Also fits", "Also fits", "Chosen", "Also fits", "Set aside", "Set aside"]
}

test "an envelope shows its owner's part beside what they offered" {
  set_time_limit(120s)
  tab = revealed(family())
  open_as(tab, "Ben")
  expect heading(tab) == "Your share is $240"
  expect tab.has_text(
    css(".lede"),
    "Your $100 of travel counted toward yours. Your work counted as $40.",
  )
  expect tab.texts(css(".sheet header p"))
    == ["$340 of the $450 you offered", "2 hours of the 20 hours you offered"]
  expect tab.texts(css(".money li span"))
    == ["Your share of the party", "$240", "Your own travel", "$100"]
  expect tab.texts(css(".time .words")) == ["Giving the toast"]
  expect widths(tab, "money") == [some("width: 53.3%;"), some("width: 22.2%;")]
  expect widths(tab, "time") == [some("width: 10%;"), some("width: 0%;")]
}

test "one no stops work from counting, and leaves travel counted" {
  set_time_limit(120s)
  var scripts = family()
  scripts[3].picks.insert(0, (work_vote, "No"))
  expect shares(revealed(scripts)) == ["$300", "$200", "$300", "$300"]
}

test "the vote on showing the shares says that they stay private if travel counts" {
  tab = start()
  open_as(tab, "Ben")
  answer_questions(tab, generous())
  tab.click("Back")
  expect tab.is_visible(
    "They stay in the envelopes anyway if travel counts, or if one is at somebody’s limit."
  )
}

fn with_bens_fare(fare: Int) -> List<Script> { [0, fare, 0, 0].map(it => generous(fare: it)) }

test "when travel counts, no share is on the shared screen or in the copied message" {
  set_time_limit(120s)
  tab = revealed(with_bens_fare(136))
  expect heading(tab) == "Garden party" and tab.is_visible("Saturday, June 11, 2044")
  expect shares(tab) == ["$259", "$123", "$259", "$259"]
  expect tab.count(css(".shares")) == 0
  expect tab.is_visible("The shares are in your envelopes. Together they come to exactly $900.")
  tab.click("Copy for the family chat")
  expect (tab.copied() else "").ends_with("To share: $900")
}

test "the shared screen is the same for any fare, and as if somebody had voted to hide the shares" {
  set_time_limit(120s)
  tab = revealed(with_bens_fare(136))
  screen = tab.screen()
  tab.click("Erase everything")
  tab.click("Erase")
  tab.close()

  var scripts = with_bens_fare(0)
  scripts[3].picks.insert(0, (shares_vote, each("Yes", "No")))
  other = revealed(scripts)
  expect other.screen() == screen
  expect shares(other) == ["$225", "$225", "$225", "$225"]
}

test "when travel doesn't count, the shares are shown, and have no trace of a fare" {
  set_time_limit(120s)
  (vote, shown) = each(("No", [225, 225, 225, 225]), ("Yes", [225, 165, 245, 265]))
  var scripts = without_travel(with_bens_fare(136))
  for edit script in scripts { script.picks.push((work_vote, vote)) }
  expect revealed(scripts).texts(css(".shares span:last-child")) == shown.map(share => "${share}")
}

test "when a share is at a limit, the shares are only in the envelopes" {
  set_time_limit(120s)
  tab = revealed(without_travel(family(cy_budget: 137)))
  expect tab.count(css(".shares")) == 0 and not tab.screen().contains("137")
  expect tab.is_visible("The shares are in your envelopes. Together they come to exactly $1,100.")
  expect shares(tab) == ["$257", "$350", "$137", "$356"]
}

test "the copied plan has the shares only if the screen has them" {
  set_time_limit(120s)
  cy_budget = each(500, 137)
  tab = revealed(without_travel(family(cy_budget: cy_budget)))
  tab.click("Copy for the family chat")
  for_all = """
    Fifty years of Rose and Walter: Garden party
    Saturday, June 18, 2044 · Our parents’ town

    Sending the invitations (3 hours): Cy
    Cooking (8 hours): Ann
    Decorating (4 hours): Hired help
    Giving the toast (2 hours): Ben
    Cleaning up (3 hours): Di
    To share: $1,100
    """
  open_shares = if cy_budget == 500 { "\nAnn: $195\nBen: $315\nCy: $295\nDi: $295" } else { "" }
  expect tab.copied() == for_all + open_shares
  expect tab.is_visible("Copied. It has only what’s on this screen.")
}

test "the order of turns changes nothing, down to the odd dollar" {
  set_time_limit(120s)
  tab = revealed(family(cy_budget: 136))
  screen = tab.screen()
  expect shares(tab) == ["$282", "$301", "$136", "$381"]
  tab.click("Erase everything")
  tab.click("Erase")
  tab.close()

  other = revealed(family(cy_budget: 136), order: [3, 1, 2, 0])
  expect other.screen() == screen
  expect shares(other) == ["$282", "$301", "$136", "$381"]
}

test "the shared screen is the same whoever ruled an idea out" {
  set_time_limit(120s)
  var screens = List<Text>()
  for seat in [0, 3] {
    var scripts = family()
    scripts[seat].picks.insert(0, ("Garden party", "Rule it out"))
    tab = revealed(scripts)
    expect heading(tab) == "Cake and old photos"
    screens.push(tab.screen())
    tab.click("Erase everything")
    tab.click("Erase")
    tab.close()
  }

  expect screens[0] == screens[1]
}

test "reopening takes back the plan until everybody has sealed again" {
  set_time_limit(120s)
  tab = revealed(family())
  tab.reload()
  expect heading(tab) == "Garden party"
  tab.click("Reopen the questions")
  tab.click("Reopen")
  for name in ["Di", "Cy", "Ben", "Ann"] {
    expect tab.texts(css(".tally")).size == 1
    seal_again(tab, names: [name])
  }

  tab.click("We’re all here")
  expect shares(tab) == ["$220", "$240", "$320", "$320"]
}

test "when nothing fits, the page names nobody and offers a way on" {
  set_time_limit(120s)
  tab = revealed(List.filled(4, Script { budget: 5 }))
  expect heading(tab) == "Nothing fits everybody yet"
  expect tab.has_text(css(".lede"), "Try adding something simpler")
  tab.click("Add ideas or dates")
  tab.click("Save and reopen")
  expect tab.is_visible("0 of 4 sealed")
}

test "when no date suits everybody, the page says so" {
  set_time_limit(120s)
  tab = revealed([4, 11, 18, 25].map(day => {
    Script { budget: 500, picks: [("Saturday, June {day}, 2044", "I can’t")] }
  }))

  expect tab.has_text(css(".lede"), "There’s no date that all of you can make")
}

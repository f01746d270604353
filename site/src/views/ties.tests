// The garden party is listed at $900 and the dinner at $1,400. Help for the garden party costs $600
// for the cooking, and $200 for the decorating.
import test_tabs { BrowserTab, css }
import ../rules/gathering { Gathering }
import ../rules/helpers { make_plan, planned, torn_between_two, usual_party }
import ../steps { heading, open_family, shares }

with test_tabs

fn outcome(tab: BrowserTab) -> Text {
  "{heading(tab)}. {tab.texts(css(".total span")).join(" ")}: {shares(tab).join(", ")}"
}

test "a tie goes to the dinner if the garden party's hired help makes it dearer, whatever the fares" {
  var answers = torn_between_two([:cooking, :decorating])
  answers[1].trips["The city"] = :fare(each(0, 400))
  tab = open_family(planned(answers))
  expect outcome(tab) == "Dinner in a private room. To share $1,400: $387, $387, $240, $386"
  expect tab.texts(css(".tested li", showing: "Garden party")) == ["Garden party Also fits"]
}

test "the better loved is still chosen, however much dearer its help makes it" {
  var answers = torn_between_two([:cooking, :decorating])
  for edit it in answers { it.wishes["Dinner in a private room"] = :maybe }
  expect outcome(open_family(planned(answers)))
    == "Garden party. To share $1,700: $487, $487, $240, $486"
}

test "a tie goes to the garden party if it's still the cheaper with its help" {
  expect outcome(open_family(planned(torn_between_two([:decorating]))))
    == "Garden party. To share $1,100: $287, $287, $240, $286"
}

test "of two that come to the same, the one with the lower listed price is chosen" {
  var party = usual_party()
  party.ideas[3].cost = 1500
  if each(false, true) { party.ideas.reverse() }
  var gathering = Gathering(party)
  make_plan(edit gathering, torn_between_two([:cooking]))
  expect outcome(open_family(gathering)) == "Garden party. To share $1,500: $420, $420, $240, $420"
}

test "of three that are loved equally, the one with least to share is chosen, with its own help" {
  var answers = torn_between_two([:cooking, :decorating, :slideshow])
  for edit it in answers { it.wishes["Weekend at a lake house"] = :yes }
  tab = open_family(planned(answers))
  expect outcome(tab) == "Dinner in a private room. To share $1,550: $437, $437, $240, $436"
  expect tab.texts(css(".costs span"))[2..4] == ["Making the slideshow, hired", "$150"]
}

test "of two that have the same price and come to the same, the first listed is chosen" {
  var party = usual_party()
  party.ideas[3].cost = 900
  if each(false, true) { party.ideas.swap(2, 3) }
  var gathering = Gathering(party)
  make_plan(edit gathering, torn_between_two([]))
  expect outcome(open_family(gathering))
    == "{party.ideas[2].name}. To share $900: $225, $225, $225, $225"
}

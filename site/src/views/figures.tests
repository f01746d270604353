import test_tabs { BrowserTab, css }
import ../rules/answers { Proposal }
import ../rules/helpers { bill, food_and_flowers, garden_lovers, planned }
import ../steps {
  bills_shown, final_parts, hand_to, heading, open_as, open_family, problem, seal_figures, states,
}

with test_tabs

fn entered(tab: BrowserTab) -> List<Text> {
  ["My real fare", "My limit", "Put in or taken out", "My kitty figure"].map(it => tab.value(it))
}

fn gap(tab: BrowserTab) -> Text { tab.texts(css(".gap strong")).join("|") }

test "a turn is behind its word, shows the bills, and keeps its three figures" {
  tab = open_family(planned(garden_lovers(), bills: food_and_flowers()))
  hand_to(tab, "Ben")
  tab.type("Your secret word", "Ann!")
  tab.click("I’m Ben")
  expect problem(tab) == "That isn’t the word."
  tab.click("Leave")

  open_as(tab, "Ben")
  expect bills_shown(tab) == ["Food, Paid by Ann, $640", "Flowers, Paid by Di, $400"]
  expect entered(tab) == ["0", "2000", "put_in", "0"] and gap(tab) == ""
  tab.type("My real fare", "71")
  tab.type("My limit", "5,000,000")
  tab.type("Put in or taken out", "Taken out")
  tab.type("My kitty figure", "83")
  tab.click("Seal my figures")
  expect states(tab) == ["Take your turn", "Sealed", "Take your turn", "Take your turn"]
  expect not ["71", "5,000", "83"].any(it => tab.screen().contains(it))

  tab.reload()
  open_as(tab, "Ben")
  expect entered(tab) == ["71", "5000000", "taken_out", "83"]
  tab.type("My limit", "2000")
  tab.click("Seal my figures")
  expect tab.is_visible("1 of 4 sealed")
}

test "a figure that's missing or isn't whole is refused, with its reason" {
  (field, reason) = each(
    ("My real fare", "Give a whole fare, from 0 to 1,000,000."),
    ("My limit", "Give a whole amount for your limit."),
    ("My kitty figure", "Give a whole amount for the kitty, even if it’s 0."),
  )
  tab = open_family(planned(garden_lovers(), bills: food_and_flowers()))
  open_as(tab, "Ben")
  for typed in ["", "-5", "2012.50"] {
    tab.type(field, typed)
    tab.click("Seal my figures")
    expect problem(tab) == reason
  }
}

test "real fares and what's in the kitty go into each envelope" {
  var answers = garden_lovers(agreed: Proposal.all)
  answers[1].trips["Our parents’ town"] = :fare(136)
  tab = open_family(planned(answers, bills: [bill("Party", 900), bill("Wine", 100, payer: "Di")]))
  for (name, paid) in [("Ann", 259), ("Ben", 63), ("Cy", 279), ("Di", 299)] {
    open_as(tab, name)
    if name == "Ben" {
      expect tab.value("My real fare") == "136"
      tab.type("My real fare", "300")
    }

    tab.type("My kitty figure", "{paid}")
    tab.click("Seal my figures")
  }

  expect final_parts(tab) == [
    "$314: Put $55 into the kitty",
    "$0: Take $63 out of the kitty",
    "$333: Put $54 into the kitty",
    "$353: Take $46 out of the kitty",
  ]
  expect not ["314", "333", "353"].any(it => tab.screen().contains(it))
  open_as(tab, "Di")
  expect tab.is_visible("Your planned share was $299.")
  expect tab.texts(css(".paid li > *"))
    == ["Bills that you paid", "$100", "Put into the kitty", "$299", "Paid so far", "$399"]
}

test "limits that fall short unseal everybody, and only the turns tell the gap" {
  answers = garden_lovers(budgets: [250, 250, 250, 250])
  tab = open_family(planned(answers, bills: [bill("All", 1043, payer: "Ann")]))
  seal_figures(tab)
  tab.reload()
  expect heading(tab) == "The limits can’t cover the bills" and tab.is_visible("0 of 4 sealed")
  expect not ["$45", "$43", "$250"].any(it => tab.screen().contains(it))

  open_as(tab, "Ben")
  expect gap(tab) == "$45"
  tab.type("My limit", "249")
  tab.click("Seal my figures")
  expect problem(tab) == "Your limit can’t be less than $250."
  tab.type("My limit", "260")
  tab.click("Seal my figures")
  open_as(tab, "Di")
  expect gap(tab) == "$45"
  tab.type("My limit", "400")
  tab.click("Seal my figures")
  seal_figures(tab, names: ["Ann", "Cy"])
  expect final_parts(tab) == [
    "$250: Take $793 out of the kitty",
    "$260: Put $260 into the kitty",
    "$250: Put $250 into the kitty",
    "$283: Put $283 into the kitty",
  ]
}

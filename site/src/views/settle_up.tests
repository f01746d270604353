import test_tabs { BrowserTab, css }
import ../rules/gathering { Gathering }
import ../rules/helpers { bill, cy_at_240, garden_lovers, make_plan, planned, usual_party }
import ../steps {
  Script, add_bill, bills_shown, choose_words, copied, final_parts, forget_word, hand_to, heading,
  interview, open_as, open_family, press_done, seal_again, seal_figures, shares, states, totals,
}

with test_tabs

const both_bills: List<Text> = ["Food, Paid by Ann, $640", "Flowers, Paid by Di, $400"]

// Cy's budget is $240, and the bills come to $1,040.
fn with_a_result(order: [Text] = ["Ann", "Ben", "Cy", "Di"]) -> BrowserTab {
  tab = open_family(planned(cy_at_240()))
  tab.click("Settle up")
  add_bill(tab, "Food", "640", "Ann")
  add_bill(tab, "Flowers", "400", "Di")
  seal_figures(tab, names: order)
  tab
}

test "the party is paid for only once all four are done" {
  set_time_limit(120s)
  order: List<Text> = each(["Ann", "Ben", "Cy", "Di"], ["Di", "Cy", "Ann", "Ben"])
  tab = with_a_result(order: order)
  expect final_parts(tab) == [
    "$267: Take $373 out of the kitty",
    "$267: Put $267 into the kitty",
    "$240: Put $240 into the kitty",
    "$266: Take $134 out of the kitty",
  ]
  expect bills_shown(tab) == both_bills and totals(tab) == ["$900", "$1,040"]
  expect not ["267", "240", "266"].any(it => tab.screen().contains(it))
  for done, name in order {
    expect heading(tab) == "The final shares are ready" and tab.is_visible("{done} of 4 done")
    press_done(tab, [name])
  }

  expect heading(tab) == "The party is paid for" and states(tab) == List.filled(4, Text("Done"))
  open_as(tab, "Ann")
  expect tab.texts(css(".paid li > *"))
    == ["Bills that you paid", "$640", "Taken out of the kitty", "$373", "Paid so far", "$267"]
}

test "a move is counted once, and a late bill asks only for the difference" {
  set_time_limit(120s)
  tab = with_a_result()
  press_done(tab, ["Ben", "Cy"])
  tab.reload()
  open_as(tab, "Ben")
  expect tab.is_visible("You’re done") and not tab.is_visible("Done")
  tab.click("Close my envelope")

  add_bill(tab, "Candles", "60", "Cy")
  tab.click("Unseal")
  seal_figures(tab, names: ["Ann", "Ben", "Cy"])
  expect states(tab) == ["Sealed", "Sealed", "Sealed", "Take your turn"]
  seal_figures(tab, names: ["Di"])
  expect tab.is_visible("0 of 4 done")
  expect final_parts(tab) == [
    "$287: Take $353 out of the kitty",
    "$287: Put $20 into the kitty",
    "$240: Take $60 out of the kitty",
    "$286: Take $114 out of the kitty",
  ]
}

test "whatever would unseal a turn asks first, and a bill that's saved as it was unseals none" {
  set_time_limit(120s)
  tab = with_a_result()
  tab.click("Edit Food")
  tab.click("Save")
  for button in ["Remove Food", "Go round again"] {
    tab.click(button)
    tab.click("Go back")
  }

  expect tab.is_visible("0 of 4 done") and bills_shown(tab) == both_bills
  tab.click("Go round again")
  tab.click("Unseal")
  seal_figures(tab, names: ["Di"])
  tab.click("Edit Food")
  tab.type("What was it for?", "Lunch")
  tab.type("Amount, in dollars", "641")
  tab.click("Save")
  tab.click("Go back")
  expect tab.value("What was it for?") == "Lunch" and tab.is_visible("1 of 4 sealed")
  tab.click("Save")
  tab.click("Unseal")
  expect tab.is_visible("0 of 4 sealed") and bills_shown(tab)[0] == "Lunch, Paid by Ann, $641"
}

fn return_to_the_bills(tab: BrowserTab) {
  tab.click("We’re all here")
  expect heading(tab) == "Garden party"
  tab.click("Settle up")
}

test "a forgotten word keeps the bills, and every kitty figure but its owner's" {
  set_time_limit(120s)
  tab = with_a_result()
  press_done(tab, ["Ben", "Cy"])
  forget_word(tab, "Cy")
  choose_words(tab, ["Cy"])
  tab.reload()
  interview(tab, "Cy", Script { budget: 240, picks: [("Garden party", "Love it")] })
  seal_again(tab, names: ["Ann", "Ben", "Di"])
  return_to_the_bills(tab)
  expect bills_shown(tab) == both_bills
  for (name, kept, entered) in [("Ben", "267", "267"), ("Cy", "0", "240")] {
    open_as(tab, name)
    expect tab.value("My kitty figure") == kept
    tab.type("My kitty figure", entered)
    tab.click("Seal my figures")
  }

  seal_figures(tab, names: ["Ann", "Di"])
  expect final_parts(tab) == [
    "$267: Take $373 out of the kitty",
    "$267: You have nothing to move",
    "$240: You have nothing to move",
    "$266: Take $134 out of the kitty",
  ]
}

test "no turn opens until the bill of a sibling who has left has another payer" {
  set_time_limit(120s)
  tab = with_a_result()
  tab.click("Change the setup")
  tab.type("Sibling 4", "")
  tab.click("Save and reopen")
  tab.click("Erase")
  seal_again(tab, names: ["Ann", "Ben", "Cy"])
  return_to_the_bills(tab)
  expect heading(tab) == "A bill needs another payer" and states(tab) == []
  expect bills_shown(tab)[1] == "Flowers, Paid by Di, who has left the family, $400"
  tab.click("Edit Flowers")
  tab.type("Who paid?", "Ben")
  tab.click("Save")
  seal_figures(tab, names: ["Ann", "Ben", "Cy"])
  expect final_parts(tab, names: ["Ben"]) == ["$400: You have nothing to move"]
}

const planned_message = """
  Fifty years of Rose and Walter: Garden party
  Saturday, June 11, 2044 · Our parents’ town

  Sending the invitations (3 hours): Ann
  Cooking (8 hours): Ben
  Decorating (4 hours): Cy
  Giving the toast (2 hours): Ann
  Cleaning up (3 hours): Di
  To share: $900
  """

test "the copied message and the printout have the plan and the bills, and no hidden share" {
  set_time_limit(120s)
  tab = with_a_result()
  if each(false, true) { tab.click("Back to the plan") }
  expect copied(tab) == planned_message + "\n\n" + """
    The real bills, in place of the planned cost:
    Food: $640 · Paid by Ann
    Flowers: $400 · Paid by Di
    The bills come to: $1,040
    """

  tab.set_printing(true)
  expect heading(tab) == "Garden party" and tab.texts(css(".jobs li")).size == 5
  expect bills_shown(tab) == both_bills and totals(tab) == ["$900", "$1,040"]
  expect tab.is_visible(
    "The final shares are in your envelopes. Together they come to exactly $1,040."
  )
  expect tab.texts(css(".shares, .envelopes, main button")) == []
}

test "final shares are shown if all agree, until a real fare takes one to a limit" {
  set_time_limit(120s)
  answers = garden_lovers(agreed: [:show_shares])
  tab = open_family(planned(answers, bills: [bill("All", 1000, payer: "Ann")]))
  seal_figures(tab)
  shown = css("[aria-label=\"The final shares\"] span")
  expect tab.texts(shown) == ["Ann", "$250", "Ben", "$250", "Cy", "$250", "Di", "$250"]
  expect copied(tab).ends_with("$1,000\n\nFinal shares:\nAnn: $250\nBen: $250\nCy: $250\nDi: $250")
  tab.set_printing(true)
  expect tab.texts(shown).size == 8
  tab.set_printing(false)

  tab.click("Go round again")
  tab.click("Unseal")
  expect tab.count(shown) == 0
  open_as(tab, "Ben")
  tab.type("My real fare", "2100")
  tab.click("Seal my figures")
  seal_figures(tab, names: ["Ann", "Cy", "Di"])
  expect tab.count(shown) == 0 and copied(tab).ends_with("The bills come to: $1,000")
  expect final_parts(tab) == [
    "$334: Take $666 out of the kitty",
    "$0: You have nothing to move",
    "$333: Put $333 into the kitty",
    "$333: Put $333 into the kitty",
  ]
}

test "bills that the limits can't cover leave the plan and its envelopes as they were" {
  set_time_limit(120s)
  tab = open_family(planned(garden_lovers(budgets: [200, 220, 220, 220])))
  plan = css("h1, .when, .jobs li")
  before = tab.texts(plan)
  tab.click("Settle up")
  add_bill(tab, "All", "901", "The kitty")
  seal_figures(tab)
  open_as(tab, "Ann")
  expect tab.value("My limit") == "210" and tab.texts(css(".gap strong")) == ["$5"]
  tab.click("Leave")
  tab.click("Back to the plan")
  expect tab.texts(plan) == before and before[..2] == ["Garden party", "Saturday, June 11, 2044"]
  expect shares(tab) == ["$210", "$230", "$230", "$230"]
}

// Ann, Ben and Cy vote to show the shares, and Ann has paid the one bill.
fn three_in_euros() -> BrowserTab {
  var gathering =
    Gathering(Party { ..usual_party(), siblings: ["Ann", "Ben", "Cy"], currency: :euros })
  make_plan(edit gathering, garden_lovers(budgets: [2000, 2000, 2000], agreed: [:show_shares]))
  expect gathering.set_bills([bill("Food", 1000, payer: "Ann")])
  tab = open_family(gathering)
  seal_figures(tab, names: ["Ann", "Ben"])
  expect tab.is_visible("2 of 3 sealed")
  seal_figures(tab, names: ["Cy"])
  tab
}

test "a family of three settles up in its own currency, on the screen and in the message" {
  set_time_limit(120s)
  tab = three_in_euros()
  expect tab.is_visible("0 of 3 done")
  expect tab.texts(css("[aria-label=\"The final shares\"] span"))
    == ["Ann", "€334", "Ben", "€333", "Cy", "€333"]
  expect final_parts(tab, names: ["Ann"]) == ["€334: Take €666 out of the kitty"]
  expect copied(tab).ends_with("""
    To share: €900
    Ann: €300
    Ben: €300
    Cy: €300

    The real bills, in place of the planned cost:
    Food: €1,000 · Paid by Ann
    The bills come to: €1,000

    Final shares:
    Ann: €334
    Ben: €333
    Cy: €333
    """)
  expect tab.is_visible("Copied. It has only the plan and what’s on this screen.")
}

test "once there are bills, the plan and its envelopes say that they're only what was planned" {
  set_time_limit(120s)
  tab = three_in_euros()
  tab.click("Back to the plan")
  expect tab.is_visible("What was planned")
  open_as(tab, "Ann")
  expect heading(tab) == "Your share is €300"
  expect tab.has_text(css(".lede"), "This is your planned share. “Settle up” gives your final one.")
  tab.click("Close my envelope")
  hand_to(tab, "Ann")
  tab.click("I forgot my word")
  expect tab.texts(css("dialog.confirm p"))
    .join("|")
    .ends_with("The bills are kept, but you’ll have to enter your kitty figure again.")
}

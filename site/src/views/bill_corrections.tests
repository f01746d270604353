// Corrects a bill's description or payer through the page, at each point in settling up.
import test_tabs { BrowserTab, css }
import ../rules/helpers { bill, cy_at_240, garden_lovers, planned }
import ../steps {
  bills_shown, copied, edit_bill, final_parts, heading, open_as, open_family, press_done, problem,
  seal_figures, siblings, states, totals,
}

with test_tabs

const as_typed: List<Text> = ["Food, Paid by Ann, $640", "Flowrs, Paid by Di, $400"]

const first_parts: List<Text> = [
  "$267: Take $373 out of the kitty",
  "$267: Put $267 into the kitty",
  "$240: Put $240 into the kitty",
  "$266: Take $134 out of the kitty",
]

// Cy's budget is $240, and the bills come to $1,040.
fn sealed_by(names: [Text]) -> BrowserTab {
  bills = [bill("Food", 640, payer: "Ann"), bill("Flowrs", 400, payer: "Di")]
  tab = open_family(planned(cy_at_240(), bills: bills))
  seal_figures(tab, names: names)
  tab
}

fn is_warning(tab: BrowserTab) -> Bool { tab.is_visible("Unseal everybody’s turn?") }

fn paid_in_bills(tab: BrowserTab, name: Str) -> Text {
  open_as(tab, name)
  paid = copy tab.texts(css(".paid li > *"))[1]
  tab.click("Close my envelope")
  paid
}

test "the form of a bill that's being changed says what keeps the seals" {
  line = "Changing only the description or the payer keeps everybody’s seal."
  tab = sealed_by(["Ann"])
  tab.click("Edit Flowrs")
  expect tab.is_visible(line)
  tab.click("Discard")
  tab.click("Add a bill")
  expect not tab.is_visible(line)
}

test "a correction in the middle of a round keeps its seals" {
  set_time_limit(120s)
  tab = sealed_by(["Ann", "Ben"])
  edit_bill(tab, "Flowrs", description: "Flowers")
  expect not is_warning(tab) and tab.is_visible("2 of 4 sealed")
  open_as(tab, "Cy")
  expect bills_shown(tab) == ["Food, Paid by Ann, $640", "Flowers, Paid by Di, $400"]
  tab.click("Seal my figures")
  seal_figures(tab, names: ["Di"])
  expect final_parts(tab) == first_parts
}

test "a party that's paid for still is with a new description, which is copied and printed" {
  set_time_limit(120s)
  tab = sealed_by(siblings)
  press_done(tab, siblings)
  edit_bill(tab, "Food", description: "Food and drink")
  expect not is_warning(tab) and heading(tab) == "The party is paid for"
  tab.reload()
  corrected: List<Text> = ["Food and drink, Paid by Ann, $640", "Flowrs, Paid by Di, $400"]
  expect heading(tab) == "The party is paid for"
  expect bills_shown(tab) == corrected and totals(tab) == ["$900", "$1,040"]
  expect copied(tab).ends_with(
    "cost:\nFood and drink: $640 · Paid by Ann\nFlowrs: $400 · Paid by Di\nThe bills come to: $1,040"
  )
  tab.set_printing(true)
  expect bills_shown(tab) == corrected
}

test "a corrected payer changes the moves, and no final share" {
  set_time_limit(120s)
  (payer, bens_move, bens_bills) = each(
    ("Ben", "Take $133 out of the kitty", "$400"),
    ("The kitty", "Put $267 into the kitty", "$0"),
  )
  tab = sealed_by(siblings)
  edit_bill(tab, "Flowrs", description: "Flowers", payer: payer)
  expect not is_warning(tab) and tab.is_visible("0 of 4 done")
  expect final_parts(tab) == [
    "$267: Take $373 out of the kitty",
    "$267: {bens_move}",
    "$240: Put $240 into the kitty",
    "$266: Put $266 into the kitty",
  ]
  expect paid_in_bills(tab, "Ben") == bens_bills and paid_in_bills(tab, "Di") == "$0"
}

test "a gap outlasts a correction" {
  set_time_limit(120s)
  answers = garden_lovers(budgets: [250, 250, 250, 250])
  tab = open_family(planned(answers, bills: [bill("All", 1043, payer: "Ann")]))
  seal_figures(tab)
  open_as(tab, "Ben")
  tab.type("My limit", "300")
  tab.click("Seal my figures")
  edit_bill(tab, "All", payer: "Di")
  expect not is_warning(tab) and heading(tab) == "The limits can’t cover the bills"
  expect states(tab) == ["Take your turn", "Sealed", "Take your turn", "Take your turn"]
  open_as(tab, "Cy")
  expect tab.texts(css(".gap strong")) == ["$45"]
  tab.click("Seal my figures")
  seal_figures(tab, names: ["Ann", "Di"])
  expect final_parts(tab) == [
    "$250: Put $250 into the kitty",
    "$293: Put $293 into the kitty",
    "$250: Put $250 into the kitty",
    "$250: Take $793 out of the kitty",
  ]
}

test "a new amount warns and unseals, even with a new description" {
  set_time_limit(120s)
  tab = sealed_by(siblings)
  edit_bill(tab, "Flowrs", description: "Flowers", amount: "460")
  expect is_warning(tab)
  tab.click("Go back")
  tab.click("Discard")
  expect bills_shown(tab) == as_typed and final_parts(tab) == first_parts
  edit_bill(tab, "Flowrs", description: "Flowers", amount: "460")
  tab.click("Unseal")
  expect tab.is_visible("0 of 4 sealed")
  seal_figures(tab)
  expect final_parts(tab).map(it => Text(it.cut(':').0)) == ["$287", "$287", "$240", "$286"]
}

test "once a payer is corrected, the party isn't paid for until both payers have made it good" {
  set_time_limit(120s)
  tab = sealed_by(siblings)
  press_done(tab, siblings)
  edit_bill(tab, "Flowrs", payer: "Ben")
  expect not is_warning(tab)
  tab.reload()
  expect heading(tab) == "The final shares are ready"
  expect states(tab) == ["Done", "Open yours", "Done", "Open yours"]
  expect final_parts(tab) == [
    "$267: You’re done",
    "$267: Take $400 out of the kitty",
    "$240: You’re done",
    "$266: Put $400 into the kitty",
  ]
  press_done(tab, ["Ben", "Di"])
  expect heading(tab) == "The party is paid for"
}

test "final shares that are shown stay shown, however often a bill is corrected" {
  set_time_limit(120s)
  answers = garden_lovers(agreed: [:show_shares])
  tab = open_family(planned(answers, bills: [bill("All", 1000, payer: "Ann")]))
  seal_figures(tab)
  for payer in ["Di", "The kitty", "Ann"] {
    edit_bill(tab, "All", payer: payer)
    expect tab.texts(css("[aria-label=\"The final shares\"] span"))
      == ["Ann", "$250", "Ben", "$250", "Cy", "$250", "Di", "$250"]
  }
}

test "a correction needs a description and a payer, as any bill does" {
  (description, payer, reason) =
    each((" ", "Di", "Say what the bill is for."), ("Flowers", "Choose…", "Say who paid it."))
  tab = sealed_by(["Ann"])
  edit_bill(tab, "Flowrs", description: description, payer: payer)
  expect problem(tab) == reason
  tab.click("Discard")
  expect bills_shown(tab) == as_typed and tab.is_visible("1 of 4 sealed")
}

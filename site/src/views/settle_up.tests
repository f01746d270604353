import test_tabs { BrowserTab, css }
import ../rules/helpers { garden_lovers, planned }
import ../steps {
  add_bill, bills_shown, final_parts, heading, open_as, open_family, press_done, seal_figures,
  states, totals,
}

with test_tabs

const both_bills: List<Text> = ["Food, Paid by Ann, $640", "Flowers, Paid by Di, $400"]

// Cy's budget is $240, and the bills come to $1,040.
fn with_a_result(order: [Text] = ["Ann", "Ben", "Cy", "Di"]) -> BrowserTab {
  tab = open_family(planned(garden_lovers(budgets: [2000, 2000, 240, 2000])))
  tab.click("Settle up")
  add_bill(tab, "Food", "640", "Ann")
  add_bill(tab, "Flowers", "400", "Di")
  seal_figures(tab, names: order)
  tab
}

test "the party is paid for only once all four are done" {
  order: List<Text> = each(["Ann", "Ben", "Cy", "Di"], ["Di", "Cy", "Ann", "Ben"])
  tab = with_a_result(order: order)
  expect final_parts(tab) == [
    "$267: Take $373 out of the kitty",
    "$267: Put $267 into the kitty",
    "$240: Put $240 into the kitty",
    "$266: Take $134 out of the kitty",
  ]
  expect bills_shown(tab) == both_bills and totals(tab) == ["$900", "$1,040"]
  expect not ["267", "240", "266"].any(it => tab.screen().contains(it))
  for done, name in order {
    expect heading(tab) == "The final shares are ready" and tab.is_visible("{done} of 4 done")
    press_done(tab, [name])
  }

  expect heading(tab) == "The party is paid for" and states(tab) == List.filled(4, Text("Done"))
  open_as(tab, "Ann")
  expect tab.texts(css(".paid li > *"))
    == ["Bills that you paid", "$640", "Taken out of the kitty", "$373", "Paid so far", "$267"]
}

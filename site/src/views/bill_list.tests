import test_tabs { css, wait }
import ../rules/gathering { Gathering }
import ../rules/helpers { bill, cy_at_240, food_and_flowers, garden_lovers, planned }
import ../steps {
  add_bill, bills_shown, final_parts, heading, open_family, problem, seal_figures, totals,
}

with test_tabs

test "bills are added, changed and removed, and survive a reload" {
  tab = open_family(planned(garden_lovers()))
  expect heading(tab) == "Garden party"
  tab.click("Settle up")
  expect heading(tab) == "What did it really cost?" and totals(tab) == ["$900", "$0"]
  expect tab.is_focused(css(".on-screen h1"))
  add_bill(tab, "Food", "640", "Ann")
  add_bill(tab, "Ice", "7", "Cy")
  add_bill(tab, "Flowers", "1,400", "The kitty")
  tab.click("Edit Food")
  expect tab.value("Amount, in dollars") == "640"
  tab.type("Amount, in dollars", "650")
  tab.click("Save")
  tab.click("Remove Ice")
  tab.reload()
  expect bills_shown(tab) == ["Food, Paid by Ann, $650", "Flowers, Paid by the kitty, $1,400"]
  expect totals(tab) == ["$900", "$2,050"]

  for description in ["Food", "Flowers"] { tab.click("Remove {description}") }
  expect heading(tab) == "What did it really cost?"
  tab.click("Back to the plan")
  expect heading(tab) == "Garden party"
}

test "a bill that can't be taken is refused, with its reason" {
  (description, amount, payer, reason) = each(
    ("Ice", "0", "Cy", "Give an amount above zero."),
    ("Ice", "-5", "Cy", "Give an amount above zero."),
    ("Ice", "12.50", "Cy", "Give the amount as a whole number."),
    (" ", "12", "Cy", "Say what the bill is for."),
    ("Ice", "12", "Choose…", "Say who paid it."),
    ("Ice", "998961", "Cy", "The bills can’t come to more than 1,000,000."),
  )
  tab = open_family(planned(garden_lovers(), bills: food_and_flowers()))
  add_bill(tab, description, amount, payer)
  expect problem(tab) == reason
  tab.click("Discard")
  expect totals(tab) == ["$900", "$1,040"]
}

test "a 31st bill is refused, with its reason, and any of the 30 can still be changed" {
  tab = open_family(planned(garden_lovers(), bills: List.filled(29, bill("Ice", 1))))
  expect not tab.is_visible("There can be up to 30 bills.")
  add_bill(tab, "Hall", "999,971", "Ben")
  expect tab.is_disabled("Add a bill") and tab.is_visible("There can be up to 30 bills.")
  tab.click("Edit Hall")
  tab.type("Who paid?", "Di")
  tab.click("Save")
  expect bills_shown(tab).last() == "Hall, Paid by Di, $999,971"
  expect totals(tab) == ["$900", "$1,000,000"]
}

fn with_four_bills() -> Gathering {
  bills = food_and_flowers() + [bill("Cake", 60, payer: "Ben"), bill("Band", 100, payer: "Cy")]
  planned(cy_at_240(), bills: bills)
}

test "a double click removes just the bill that it began on" {
  set_time_limit(120s)
  tab = open_family(with_four_bills())
  tab.double_click("Remove Flowers")
  expect tab.texts(css(".bills strong")) == ["Food", "Cake", "Band"]
  expect totals(tab) == ["$900", "$800"]
  seal_figures(tab)
  expect final_parts(tab) == [
    "$200: Take $440 out of the kitty",
    "$200: Put $140 into the kitty",
    "$200: Put $100 into the kitty",
    "$200: Put $200 into the kitty",
  ]
}

test "one bill after another is removed on purpose, with no warning" {
  tab = open_family(with_four_bills())
  tab.click("Remove Flowers")
  wait(1s)
  tab.click("Remove Cake")
  expect tab.texts(css(".bills strong")) == ["Food", "Band"] and totals(tab) == ["$900", "$740"]
}

import ./helpers { bill, party_with }

fn family() -> Party { party_with([]) }

fn refusal(draft: BillDraft, others: [Bill] = []) -> Text {
  _ = draft.finished(family(), others) catch e { return e.reason }
  ""
}

fn food(amount: Int?) -> BillDraft { BillDraft { description: " Food ", amount, payer: 1 } }

test "a bill needs a description, a whole amount above zero and a payer" {
  expect food(1).finished(family(), []) == bill("Food", 1, payer: "Ben")
  expect refusal(BillDraft { ..food(5), description: " " }) == "Say what the bill is for."
  expect refusal(food(none)) == "Give the amount as a whole number."
  expect refusal(food(each(0, -5))) == "Give an amount above zero."
  expect refusal(BillDraft { ..food(5), payer: none }) == "Say who paid it."
}

test "there can be 30 bills, which come to a million at most" {
  expect refusal(food(5), others: List.filled(29, bill("Ice", 1))) == ""
  expect refusal(food(5), others: List.filled(30, bill("Ice", 1))) == "There can be up to 30 bills."
  expect refusal(food(5), others: [bill("Hall", 999_995)]) == ""
  expect refusal(food(each(6, Int.max_value())), others: [bill("Hall", 999_995)])
    == "The bills can’t come to more than 1,000,000."
}

test "a bill reads back from its draft, unless its payer has left" {
  for it in [bill("Food", 640, payer: "Ann"), bill("Cake", 9, payer: "Di"), bill("Hall", 900)] {
    expect BillDraft(family(), it).finished(family(), []) == it
  }

  expect refusal(BillDraft(family(), bill("Food", 640, payer: "Ed"))) == "Say who paid it."
}

import ./helpers { bill, party_with }

test "a payer is known by name, wherever they sit, and a sister called Kitty isn't the kitty" {
  party = Party { ..party_with([]), siblings: ["Al", "ANN", "Kitty"] }
  bills = [
    bill("Food", 640, payer: "Ann"),
    bill("Hall", 900),
    bill("Ice", 7, payer: "Kitty"),
    bill("Tip", 1, payer: "Ann"),
  ]
  expect [0, 1, 2].map(seat => paid_from(seat, bills, party)) == [0, 641, 7]
  expect bills.all(it => it.has_payer(party))
    and not bill("Flowers", 400, payer: "Di").has_payer(party)
}

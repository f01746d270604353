// A bill that's being written or changed, and may have blanks.
import unicode
import ./bills { Amount, Bill, PaidBy, max_bills, max_total, total_of }
import ./party { Party }
import ./unfinished { Unfinished }

// Who can be given as a bill's payer: each sibling, by seat, and then the kitty.
pub fn payers_in(party: Party) -> List<PaidBy> {
  party.siblings.map(name => PaidBy.sibling(name)) + [PaidBy.kitty]
}

// `payer` is a position in `payers_in`.
pub data BillDraft { description: Text = "", amount: Int? = none, payer: Int? = none }

pub fn BillDraft.new(party: Party, earlier: Bill?) -> BillDraft {
  bill = earlier else return BillDraft {}
  payer = if bill.paid_by is :kitty { some(party.siblings.size) } else { bill.payer_seat(party) }
  BillDraft { description: bill.description, amount: bill.amount, payer }
}

// Makes the bill that's to go beside `others`, or says why it can't.
pub fn BillDraft.finished(self, party: Party, others: [Bill]) -> Bill {
  claim if succeeds {
    others.size < 30
      and total_of(others) + result.amount <= 1_000_000
      and @amount == Int(result.amount)
      and not result.description.is_empty()
  }

  description = unicode.trim(@description)
  if others.size >= max_bills {
    fail Unfinished { reason: "There can be up to {max_bills} bills." }
  }

  if description.is_empty() { fail Unfinished { reason: "Say what the bill is for." } }
  amount = @amount else fail Unfinished { reason: "Give the amount as a whole number." }
  if amount <= 0 { fail Unfinished { reason: "Give an amount above zero." } }
  if amount > max_total - total_of(others) {
    fail Unfinished { reason: "The bills can’t come to more than {max_total.with_commas()}." }
  }

  payer = @payer else fail Unfinished { reason: "Say who paid it." }
  Bill { description, amount: Amount(amount), paid_by: payers_in(party)[payer] }
}

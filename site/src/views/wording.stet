// Phrases that several screens share.
import locale
import time { Date }
import ../rules/bills { Bill }
import ../rules/party { Currency, Party }
import ../rules/roster { Worker }
import ../session/family

pub fn amount_in(currency: Currency, amount: Int) -> Text {
  locale.money(amount, currency.code, decimals: 0)
}

// An amount in the saved family's currency.
pub fn money(amount: Int) -> Text { amount_in(family.party?.currency else :dollars, amount) }

pub fn hours(count: Int) -> Text { count.with_noun("hour", "hours") }

pub fn worker_name(party: Party, worker: Worker) -> Text {
  match worker {
    :sibling(seat) => party.siblings[seat]
    :hired => "Hired help"
  }
}

pub fn paid_by(party: Party, bill: Bill) -> Text {
  :sibling(name) = bill.paid_by else return "Paid by the kitty"
  seat = bill.payer_seat(party) else return "Paid by {name}, who has left the family"
  "Paid by {party.siblings[seat]}"
}

pub fn distance_from(anniversary: Date, date: Date) -> Text {
  days = date.day_number() - anniversary.day_number()
  if days == 0 { return "The anniversary itself" }
  side = if days < 0 { "before" } else { "after" }
  "{days.abs().with_noun("day", "days")} {side} the anniversary"
}

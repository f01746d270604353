// Every change that can be made to the family, and the one way to save one.
import time { Date }
import ../rules/answers { Answers, Concession }
import ../rules/bills { Bill }
import ../rules/example
import ../rules/gathering { Figures, Form, Gathering, Ledger, Statement }
import ../rules/party { Party }
import ./family { Saved }
import ./outcome
import ./screen { Guest }

// A change in settling up comes with what the person had `seen`, for `is_out_of_date`.
pub type Change =
  // It starts the interviews. If there have been some, their answers are kept for another look.
  | set_up(Party)
  | begin_example(anniversary: Date)
  | erase
  | choose_word(seat: Int, lock: Text)
  | forget(seat: Int)
  | answer(Guest, Answers)
  | reply(Guest, Concession)
  | skip_round
  | set_bills(List<Bill>, seen: Ledger)
  | seal_figures(Guest, Figures, seen: Form, seen_bills: List<Bill>)
  | mark_done(Guest, seen: Statement)
  | go_round_again(seen: Ledger)
  | skip_kitty_round(seen: Ledger)

type Refused {}

// Saves the change, or tells the person why not, and goes back to the shared screen either way.
pub fn save(change: Change) {
  if try_to_save(change) and change is :erase { family.remove_every_copy() }
  if change is :choose_word(_, _) | :answer(_, _) | :reply(_, _) | :skip_round {
    outcome.cover_any_result()
  }

  screen.show(:shared)
}

// The page offers only what the rules allow, so they too refuse a change only if another tab has
// moved on.
fn try_to_save(change: Change) -> Bool {
  shown = copy family.saved.value
  family.saved.change(stored => {
    if is_out_of_date(change, shown, stored) or not apply(change, edit stored) { fail Refused {} }
  }) catch _ {
    family.say_out_of_date()
    family.saved.read_again()
    return false
  }

  true
}

// Whether this tab has missed something in `stored` that the change depends on. It may have missed
// anything else, such as another sibling's seal.
fn is_out_of_date(change: Change, shown: Saved, stored: Saved) -> Bool {
  // In any other party, the seats may be somebody else's.
  if stored.gathering?.party != shown.gathering?.party { return true }
  gathering = stored.gathering else return false
  match change {
    // Nobody may erase answers, or seal beside a new word, without having been warned of it.
    :set_up(party) => stored.losing_answers(party) != shown.losing_answers(party)
    :answer(_, _) => gathering.new_words != shown.gathering?.new_words
    :set_bills(_, seen) | :go_round_again(seen) | :skip_kitty_round(seen) =>
      gathering.ledger() != seen
    :seal_figures(guest, _, seen, seen_bills) => {
      turn = gathering.open_kitty(guest.seat, guest.lock)
      turn != :form(seen) or gathering.ledger().bills != seen_bills
    }
    :mark_done(guest, seen) => gathering.open_kitty(guest.seat, guest.lock) != :statement(seen)
    :begin_example(_) | :erase | :choose_word(_, _) | :forget(_) | :reply(_, _) | :skip_round =>
      false
  }
}

// Returns false if the rules refuse it.
fn apply(change: Change, edit stored: Saved) -> Bool {
  match change {
    :set_up(party) => set_up(edit stored, party)
    :begin_example(anniversary) => stored = Saved {
      gathering: example.family(anniversary),
      is_example: true,
    }
    :erase => stored = Saved {}
    :choose_word(seat, lock) => return stored.begun().choose_word(seat, lock)
    :forget(seat) => stored.begun().forget(seat)
    :answer(guest, answers) => return stored.begun().answer(guest.seat, guest.lock, answers)
    :reply(guest, given) => return stored.begun().reply(guest.seat, guest.lock, given)
    :skip_round => example.finish_round(edit stored.begun())
    :set_bills(bills, _) => return stored.begun().set_bills(bills)
    :seal_figures(guest, figures, _, _) =>
      return stored.begun().seal_figures(guest.seat, guest.lock, figures)
    :mark_done(guest, _) => return stored.begun().mark_done(guest.seat, guest.lock)
    :go_round_again(_) => stored.begun().go_round_again()
    :skip_kitty_round(_) => example.finish_kitty_round(edit stored.begun())
  }

  true
}

fn set_up(edit stored: Saved, party: Party) {
  // With other names in it, the example has become somebody's real family. Everybody has seen its
  // word, so none of its envelopes can be kept.
  if stored.is_example and stored.gathering?.party.siblings != party.siblings { stored = Saved {} }
  stored.gathering = stored.gathering?.reopened(party) else Gathering(party)
}

// The page's state. Views get at the gathering only through this file.
import json { Json }
import storage
import time { Date }
import widgets/dialog
import widgets/toasts
import ./rules/answers { Answers, Concession }
import ./rules/bills { Bill }
import ./rules/example
import ./rules/gathering { Figures, Form, Gathering, KittyTurn, Ledger, Statement, Turn }
import ./rules/party { Party }
import ./rules/seat { lock_for }
import ./views/wording { amount_in }

data Saved { gathering: Gathering? = none, is_example: Bool = false }
Saved is Json

// Whose hands the device is in.
pub data Guest { seat: Int, name: Text, lock: Text }

pub type Screen =
  | shared
  | setup
  // The shared screen, with one of the bills open.
  | bill(position: Int)
  | handover(seat: Int, name: Text)
  | word_choice(seat: Int, name: Text)
  | private(Guest, Turn)
  | kitty(Guest, KittyTurn)

// No turn or question can go on if another tab has changed the gathering under it.
live saved = storage.slot("party", Saved {}, on.outside_change: interrupt())

// This isn't saved, so a reload never lands on somebody's private screen.
pub var screen = Screen.shared
pub var is_curtain_down = false
pub var is_celebrating = false
pub live party = @saved.value.gathering?.party
pub live new_words = @saved.value.gathering?.new_words else []
pub live tie_break = @saved.value.gathering?.tie_break
pub live is_example = @saved.value.is_example
pub live board = @saved.value.gathering?.board()
pub live ledger = @saved.value.gathering?.ledger()
pub live has_bills = @ledger?.bills.is_empty() == false

// Whether the shared screen has the kitty in place of the plan.
var wants_kitty = @has_bills
pub live is_settling = @wants_kitty and @board is some(:decided(_))

// How many times the screen has been taken away from whoever had it.
var interruptions = 0

// Back and Forward can bring the page back just as it was left, and perhaps in other hands. A look
// at another tab or app sends no "pagehide".
task close_when_left {
  loop {
    await Window.wait_for(["pagehide"])
    if @screen is not (:shared | :setup | :bill(_)) { interrupt() }
  }
}

fn interrupt() {
  @interruptions += 1
  show_shared()
}

// Asks a yes-or-no question about the family as it stands. If the screen is taken away, the
// question goes with it, as a no. A yes doesn't count either if this tab has missed any change.
pub fn ask(
  question: Str,
  detail: Str,
  accept: Str,
  decline: Str? = none,
  is_destructive: Bool = false,
) -> Bool {
  (earlier, shown) = (@interruptions, copy @saved.value)
  is_accepted = await race(
    () => await dialog.confirm(
      question,
      detail: detail,
      accept: accept,
      decline: decline,
      is_destructive: is_destructive,
    ),
    () => {
      await until @interruptions != earlier
      false
    },
  )

  if not is_accepted { return false }
  @saved.read_again()
  if @saved.value != shown { say_out_of_date() }
  @saved.value == shown
}

pub fn money(amount: Int) -> Text { amount_in(@party?.currency else :dollars, amount) }

pub fn show_shared() { @screen = :shared }

pub fn show_setup() { @screen = :setup }

pub fn show_plan() { @wants_kitty = false }

pub fn show_kitty() { @wants_kitty = true }

pub fn show_bill(position: Int) { @screen = :bill(position) }

// Starts the interviews. If there have been some already, their answers are kept for another look.
pub fn begin(party: Party) {
  warned_of = losing_answers(party)
  _ = save(it => {
    if it.losing_answers(party) != warned_of { fail OutOfDate {} }

    // With other names in it, the example has become somebody's real family. Everybody has seen
    // its word, so none of its envelopes can be kept.
    if it.is_example and it.gathering?.party.siblings != party.siblings { it = Saved {} }
    it.gathering = it.gathering?.reopened(party) else Gathering(party)
  })

  show_shared()
}

// Whose real answers `begin` would erase.
pub fn losing_answers(party: Party) -> List<Text> { @saved.value.losing_answers(party) }

fn Saved.losing_answers(self, party: Party) -> List<Text> {
  if @is_example { [] } else { @gathering?.losing_answers(party) else [] }
}

pub fn begin_example(anniversary: Date) {
  _ = save(it => it = Saved { gathering: example.family(anniversary), is_example: true })
}

pub fn skip_round() {
  update(gathering => example.finish_round(edit gathering))
  end_turn()
}

pub fn erase() {
  if not save(it => it = Saved {}) { return }

  // Removing a key works even if that save failed. A slot also keeps copies of what it couldn't
  // fully read, and those may have answers in them.
  for key in ["party", "party.unread", "party.replaced"] { _ = Storage.set(:local, key, none) }
  show_shared()
}

pub fn hand_to(seat: Int, name: Str) { @screen = :handover(seat, name) }

pub fn has_word(seat: Int) -> Bool { @saved.value.gathering?.has_word(seat) else false }

pub fn ask_for_word(seat: Int, name: Str) { @screen = :word_choice(seat, name) }

pub fn choose_word(seat: Int, word: Str) {
  lock = lock_for(word)
  seal(gathering => gathering.choose_word(seat, lock))
}

// Returns false if it's the wrong word.
pub fn open(seat: Int, name: Str, word: Str) -> Bool {
  guest = Guest { seat, name, lock: lock_for(word) }
  gathering = @saved.value.gathering else return false
  @screen = if @is_settling {
    :kitty(guest, gathering.open_kitty(seat, guest.lock) else return false)
  } else {
    :private(guest, gathering.open(seat, guest.lock) else return false)
  }

  true
}

pub fn answer(guest: Guest, answers: Answers) {
  // Nobody may seal without having been warned of every new word.
  shown = @new_words
  seal(
    gathering => gathering.new_words == shown and gathering.answer(guest.seat, guest.lock, answers)
  )
}

pub fn reply(guest: Guest, given: Concession) {
  seal(gathering => gathering.reply(guest.seat, guest.lock, given))
}

fn seal(file_turn: pure fn(edit Gathering) -> Bool) {
  update(gathering => if not file_turn(edit gathering) { fail OutOfDate {} })
  end_turn()
}

fn end_turn() {
  @is_curtain_down = @board is some(:decided(_) | :no_plan(_))
  show_plan()
  show_shared()
}

pub action lift_curtain() {
  restart if running

  @is_curtain_down = false
  @is_celebrating = true
  await sleep(5s)
  @is_celebrating = false
}

pub fn forget(seat: Int) {
  update(gathering => gathering.forget(seat))
  show_shared()
}

pub fn set_bills(seen: Ledger, bills: List<Bill>) {
  settle(gathering => gathering.ledger() == seen and gathering.set_bills(bills))
}

pub fn go_round_again(seen: Ledger) { change_ledger(seen, gathering => gathering.go_round_again()) }

pub fn skip_kitty_round(seen: Ledger) {
  change_ledger(seen, gathering => example.finish_kitty_round(edit gathering))
}

fn change_ledger(seen: Ledger, change: pure fn(edit Gathering)) {
  settle(gathering => {
    if gathering.ledger() != seen { return false }
    change(edit gathering)
    true
  })
}

pub fn seal_figures(guest: Guest, seen: Form, figures: Figures) {
  bills = @ledger?.bills
  settle(gathering => {
    gathering.open_kitty(guest.seat, guest.lock) == :form(seen)
      and gathering.ledger().bills == bills
      and gathering.seal_figures(guest.seat, guest.lock, figures)
  })
}

pub fn mark_done(guest: Guest, seen: Statement) {
  settle(gathering => {
    gathering.open_kitty(guest.seat, guest.lock) == :statement(seen)
      and gathering.mark_done(guest.seat, guest.lock)
  })
}

// Each of these changes is made only to what the person had `seen`, since another tab may have
// changed the bills or the figures meanwhile.
fn settle(change: pure fn(edit Gathering) -> Bool) {
  update(gathering => if not change(edit gathering) { fail OutOfDate {} })
  show_shared()
}

// A tab that was frozen has missed what the others saved meanwhile.
type OutOfDate {}

fn update(change: pure fn(edit Gathering) fails OutOfDate) {
  _ = save(it => if edit it.gathering is some(gathering) { change(edit gathering) })
}

// Every change goes through here. It returns false, and tells the person, if this tab is out of
// date.
fn save(change: pure fn(edit Saved) fails OutOfDate) -> Bool {
  shown = @party
  @saved.change(it => {
    // In any other party, the seats may be somebody else's.
    if it.gathering?.party != shown { fail OutOfDate {} }
    change(edit it)
  }) catch _ {
    say_out_of_date()
    @saved.read_again()
    return false
  }

  true
}

fn say_out_of_date() {
  notice = "That wasn’t saved, because another tab had changed things. Try it again."
  toasts.show(notice, kind: :error)
}

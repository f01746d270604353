// The family that the browser keeps, and all that the views may read of it. The one way to change
// it is in changes.stet.
import json { Json }
import storage
import widgets/toasts
import ../rules/gathering { Gathering, KittyTurn, Turn }
import ../rules/party { Party }
import ./screen { Guest }

internal data Saved { gathering: Gathering? = none, is_example: Bool = false }
Saved is Json

// No turn or question can go on if another tab has changed the gathering under it.
internal live saved = storage.slot("party", Saved {}, on.outside_change: screen.interrupt())

pub live party = @saved.value.gathering?.party
pub live new_words = @saved.value.gathering?.new_words else []
pub live tie_break = @saved.value.gathering?.tie_break
pub live is_example = @saved.value.is_example
pub live board = @saved.value.gathering?.board()
pub live ledger = @saved.value.gathering?.ledger()
pub live has_bills = @ledger?.bills.is_empty() == false

pub fn has_word(seat: Int) -> Bool { @saved.value.gathering?.has_word(seat) else false }

// These two are none if it's the wrong word.
pub fn open(guest: Guest) -> Turn? { (try @saved.value.gathering).open(guest.seat, guest.lock) }

pub fn open_kitty(guest: Guest) -> KittyTurn? {
  (try @saved.value.gathering).open_kitty(guest.seat, guest.lock)
}

// Whose real answers would be erased if this setup were saved.
pub fn losing_answers(party: Party) -> List<Text> { @saved.value.losing_answers(party) }

internal fn Saved.losing_answers(self, party: Party) -> List<Text> {
  if @is_example { [] } else { @gathering?.losing_answers(party) else [] }
}

internal fn Saved.begun(self) -> edit Gathering {
  @gathering else panic("the page offers turns and bills only once there's a family")
}

// Removing a key works even when a save doesn't. A slot also keeps copies of what it couldn't fully
// read, and those may have answers in them.
internal fn remove_every_copy() {
  for key in ["party", "party.unread", "party.replaced"] { _ = Storage.set(:local, key, none) }
}

// A tab that was frozen has missed what the others saved meanwhile.
internal fn say_out_of_date() {
  notice = "That wasn’t saved, because another tab had changed things. Try it again."
  toasts.show(notice, kind: :error)
}

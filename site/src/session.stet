// The page's state. Views get at the gathering only through this file.
import json { Json }
import locale
import storage
import ./rules/gathering { Gathering }
import ./rules/party { Party }

data Saved { gathering: Gathering? = none }
Saved is Json

pub type Screen = shared | setup

live saved = storage.slot("party", Saved {}, on.outside_change: show_shared())

pub var screen = Screen.shared
pub live party = @saved.value.gathering?.party
pub live board = @saved.value.gathering?.board()

pub fn money(amount: Int) -> Text {
  locale.money(amount, @party?.currency.code else "USD", decimals: 0)
}

pub fn show_shared() { @screen = :shared }

pub fn show_setup() { @screen = :setup }

// Starts the interviews. If there have been some already, their answers are kept for another look.
pub fn begin(party: Party) {
  @saved.change(it => it.gathering = it.gathering?.reopened(party) else Gathering(party))
  show_shared()
}

pub fn erase() {
  @saved.set(Saved {})
  show_shared()
}

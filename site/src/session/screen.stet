// Which screen is up. It isn't saved, so a reload never lands on somebody's private screen.
import ../rules/gathering { KittyTurn, Turn }

// Whose hands the device is in.
pub data Guest { seat: Int, name: Text, lock: Text }

pub type Screen =
  | shared
  // The shared screen, with one of the bills open.
  | bill(position: Int)
  | setup
  | private(Private)

// The screens that are for one sibling's eyes only.
pub type Private =
  | handover(seat: Int, name: Text)
  | word_choice(seat: Int, name: Text)
  | turn(Guest, Turn)
  | kitty_turn(Guest, KittyTurn)

pub var current = Screen.shared

// How many times the screen has been taken away from whoever had it.
internal var interruptions = 0

pub fn show(next: Screen) { @current = next }

internal fn interrupt() {
  @interruptions += 1
  show(:shared)
}

// Back and Forward can bring the page back just as it was left, and perhaps in other hands. A look
// at another tab or app sends no "pagehide".
task close_when_left {
  loop {
    await Window.wait_for(["pagehide"])
    if @current is :private(_) { interrupt() }
  }
}

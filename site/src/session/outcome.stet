// What the shared screen shows once there's a result: the curtain, the plan or the kitty.
import ./family

pub var is_curtain_down = false
pub var is_celebrating = false

var wants_kitty = family.has_bills
pub live is_settling = @wants_kitty and family.board is some(:decided(_))

pub fn show_plan() { @wants_kitty = false }

pub fn show_kitty() { @wants_kitty = true }

// If a turn has brought a result, this keeps it covered until the device is handed back.
internal fn cover_any_result() {
  @is_curtain_down = family.board is some(:decided(_) | :no_plan(_))
  show_plan()
}

pub action lift_curtain() {
  restart if running

  @is_curtain_down = false
  @is_celebrating = true
  await sleep(5s)
  @is_celebrating = false
}

// The buttons at the foot of the shared screen, which reopen, change or erase the family.
import ../session/asking { ask }
import ../session/changes
import ../session/family
import ../session/screen

pub view Housekeeping(can_reopen: Bool = false) {
  <div class="buttons housekeeping">
    if can_reopen {
      <button class="ghost small" on.click={ask_to_reopen()}>"Reopen the questions"</button>
    }
    <button class="ghost small" on.click={screen.show(:setup)}>"Change the setup"</button>
    <button class="ghost small" on.click={ask_to_erase()}>"Erase everything"</button>
  </div>
}

action ask_to_reopen() {
  skip if running

  detail = "Each of you will look over your answers and seal them again, and the result may change."
  if await ask("Reopen the questions?", detail, accept: "Reopen") {
    changes.save(:set_up(family.party else return))
  }
}

action ask_to_erase() {
  skip if running

  detail = "The setup, everybody’s answers and any plan or bills will be gone from this device."
  if await ask("Erase everything?", detail, accept: "Erase", is_destructive: true) {
    changes.save(:erase)
  }
}

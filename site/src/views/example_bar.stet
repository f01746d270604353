// The strip above the shared screen while it shows the example family.
import ../rules/example
import ../rules/gathering { Ledger }
import ../session

pub view ExampleBar() {
  <aside>
    <p>"This family is made up. To look in any envelope, use the secret word “{example.word}”."</p>
    <div class="buttons">
      match session.board {
        some(:first_round(_)) => <button class="small" on.click={session.skip_round()}>
          "Seal the rest"
        </button>
        some(:second_round(_)) => <button class="small" on.click={session.skip_round()}>
          "Have the rest say yes"
        </button>
        else => if session.is_settling and session.ledger is some(ledger) {
          <SkipKitty ledger={ledger}/>
        }
      }
      <button class="ghost small" on.click={session.erase()}>"Leave the example"</button>
    </div>
  </aside>
}

view SkipKitty(ledger: Ledger) {
  label = match ledger.standing {
    :sealing(_, _) => "Seal the rest"
    :paying(are_done, _) if are_done.has(false) => "Have the rest press “Done”"
    else => return
  }

  <button class="small" on.click={session.skip_kitty_round(ledger)}>{label}</button>
}

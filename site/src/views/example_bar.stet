// The strip above the shared screen while it shows the example family.
import ../rules/example
import ../rules/gathering { Ledger }
import ../session/changes
import ../session/family
import ../session/outcome

pub view ExampleBar() {
  <aside>
    <p>"This family is made up. To look in any envelope, use the secret word “{example.word}”."</p>
    <div class="buttons">
      match family.board {
        some(:first_round(_)) => <button class="small" on.click={changes.save(:skip_round)}>
          "Seal the rest"
        </button>
        some(:second_round(_)) => <button class="small" on.click={changes.save(:skip_round)}>
          "Have the rest say yes"
        </button>
        else => if outcome.is_settling and family.ledger is some(ledger) {
          <SkipKitty ledger={ledger}/>
        }
      }
      <button class="ghost small" on.click={changes.save(:erase)}>"Leave the example"</button>
    </div>
  </aside>
}

view SkipKitty(ledger: Ledger) {
  label = match ledger.standing {
    :sealing(_, _) => "Seal the rest"
    :paying(are_done, _) if are_done.has(false) => "Have the rest press “Done”"
    else => return
  }

  <button class="small" on.click={changes.save(:skip_kitty_round(ledger))}>{label}</button>
}

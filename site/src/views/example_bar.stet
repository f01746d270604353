// The strip above the shared screen while it shows the example family.
import ../rules/example
import ../session

pub view ExampleBar() {
  <aside>
    <p>"This family is made up. To look in any envelope, use the secret word “{example.word}”."</p>
    <div class="buttons">
      match session.board {
        some(:first_round(_)) => <button class="small" on.click={session.skip_round()}>
          "Seal the rest"
        </button>
        some(:second_round(_)) => <button class="small" on.click={session.skip_round()}>
          "Have the rest say yes"
        </button>
        else => ""
      }
      <button class="ghost small" on.click={session.erase()}>"Leave the example"</button>
    </div>
  </aside>
}

// What's inside one sibling's envelope once the bills have been shared out.
import ../rules/gathering { Statement }
import ../session/changes
import ../session/screen { Guest }
import ./frame { PrivateFrame, Title }
import ./wording { money }

pub view FinalLetter(guest: Guest, statement: Statement) {
  <PrivateFrame name={guest.name} on.leave={screen.show(:shared)}>
    <main class="screen">
      <Title eyebrow="{guest.name}’s part" heading="Your final share is {money(statement.share)}">
        "Your planned share was {money(statement.planned_share)}."
      </Title>
      <ul class="sheet paid lines bare">
        <li><span>"Bills that you paid"</span><span>{money(statement.paid_in_bills)}</span></li>
        <li>
          <span>
            if statement.put_in < 0 { "Taken out of the kitty" } else { "Put into the kitty" }
          </span>
          <span>{money(statement.put_in.abs())}</span>
        </li>
        <li><strong>"Paid so far"</strong><span>{money(statement.paid())}</span></li>
      </ul>
      <section class="sheet instruction">
        if statement.is_done {
          <h2>"You’re done"</h2>
          <p class="hint">"You’ve paid just your share, and there’s nothing more to move."</p>
        } else {
          <h2>{instruction(statement.move())}</h2>
          <p class="hint">
            if statement.move() == 0 {
              "Press “Done” all the same, so that every turn looks alike."
            } else {
              "Press “Done” once you have, and it’s counted in your kitty figure."
            }
          </p>
        }
      </section>
      <div class="buttons">
        <button class="large" class.primary={statement.is_done} on.click={screen.show(:shared)}>
          "Close my envelope"
        </button>
        if not statement.is_done {
          <button class="large primary" on.click={changes.save(:mark_done(guest, statement))}>
            "Done"
          </button>
        }
      </div>
    </main>
  </PrivateFrame>
}

fn instruction(move: Int) -> Text {
  if move > 0 { return "Put {money(move)} into the kitty" }
  if move < 0 { return "Take {money(-move)} out of the kitty" }
  "You have nothing to move"
}

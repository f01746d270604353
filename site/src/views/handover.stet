// Stands between the shared screen and a private one, while the device changes hands.
import ../rules/example
import ../rules/seat { lock_for }
import ../session/asking { ask }
import ../session/changes
import ../session/family
import ../session/outcome
import ../session/screen { Guest, Private }
import ./frame { PrivateFrame, Title }
import ./ornaments { EnvelopeArt }

pub view Handover(seat: Int, name: Str) {
  var word = if family.is_example { Text(example.word) } else { "" }
  var was_wrong = false
  live has_word = family.has_word(seat)
  live must_wait = @has_word and family.board is some(:choosing_words(_))

  fn open() {
    if not @has_word { return screen.show(:private(:word_choice(seat, name))) }
    if turn_for(Guest { seat, name, lock: lock_for(@word) }) is some(turn) {
      return screen.show(:private(turn))
    }

    @was_wrong = true
    @word = ""
    Window.focus("word")
  }

  action forget() {
    skip if running

    detail = "Without the word, nobody can open these answers. You can erase them, choose a new word and answer again. "
      + "Everybody else’s answers will be unsealed, and kept for them to seal again."
      + if family.has_bills {
        " The bills are kept, but you’ll have to enter your kitty figure again."
      } else {
        ""
      }

    if await ask("Erase {name}’s answers?", detail, accept: "Erase", is_destructive: true) {
      changes.save(:forget(seat))
    }
  }

  <PrivateFrame name={name} on.leave={screen.show(:shared)}>
    <main class="screen">
      <div class="art"><EnvelopeArt name={name} is_sealed={@has_word}/></div>
      if @must_wait {
        <Title eyebrow="Not yet" heading="{name} has a word">
          "No interview opens until everybody has one."
        </Title>
      } else {
        <Title eyebrow="Everybody else, look away" heading="Pass this to {name}">
          <span class="in-own-colors">
            "While the screen is dark, it’s private. It turns light again when it’s safe to hand back."
          </span>
          <span class="in-forced-colors">
            "While the screen has a thick frame, it’s private. The frame goes when it’s safe to hand back."
          </span>
        </Title>
      }
      <form autocomplete="off" on.submit={open()}>
        if @must_wait {
          <button type="button" class="large primary" on.click={screen.show(:shared)}>
            "Go back"
          </button>
        } else {
          if @has_word {
            <label>
              "Your secret word"
              // A password field would have the browser offer to remember it, for the next sibling.
              <input
                id="word"
                class="masked"
                autocapitalize="none"
                spellcheck="false"
                value={edit @word}
              />
            </label>
          }
          if @was_wrong { <p class="problem" role="alert">"That isn’t the word."</p> }
          <button class="large primary">"I’m {name}"</button>
        }
        if @has_word {
          <button type="button" class="ghost small" on.click={forget()}>"I forgot my word"</button>
        }
      </form>
    </main>
  </PrivateFrame>
}

// It's none if it's the wrong word.
fn turn_for(guest: Guest) -> Private? {
  if outcome.is_settling { return :kitty_turn(guest, try family.open_kitty(guest)) }
  :turn(guest, try family.open(guest))
}

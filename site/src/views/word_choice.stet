// Where a sibling chooses the secret word that guards their envelope.
import unicode
import ../rules/seat { lock_for }
import ../session/changes
import ../session/screen
import ./frame { PrivateFrame, Title }
import ./unsaved { form_exit }

pub view WordChoice(seat: Int, name: Str) {
  var word = ""
  var has_tried = false
  live is_blank = unicode.trim(@word).is_empty()
  live exit = form_exit(not @is_blank, on.leave: screen.show(:shared))

  fn choose() {
    @has_tried = true
    if not @is_blank { changes.save(:choose_word(seat, lock_for(@word))) }
  }

  <PrivateFrame name={name} on.leave={@exit.leave()}>
    <main class="screen">
      <Title eyebrow="Before the questions" heading="What will open your envelope?">
        "You’ll need this word for every turn. Pick one that your siblings wouldn’t guess."
      </Title>
      <form autocomplete="off" on.submit={choose()}>
        <label>
          "Choose a secret word"
          <input autocapitalize="none" spellcheck="false" value={edit @word}/>
        </label>
        if @has_tried and @is_blank { <p class="problem" role="alert">"Choose a secret word."</p> }
        <button class="large primary">"Keep this word"</button>
      </form>
    </main>
  </PrivateFrame>
}

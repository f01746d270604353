// Warns everybody of the words that somebody other than their owner may have chosen.
import icons { Icon }
import locale
import ../session/family

pub view NewWords() {
  if not family.new_words.is_empty() {
    <p class="new-words" role="note">
      <Icon name={icons.key_round}/>
      <span>
        "There’s a new secret word for " <strong>{locale.list(family.new_words)}</strong>
        ". Before you seal, check with them that nobody else chose it."
      </span>
    </p>
  }
}

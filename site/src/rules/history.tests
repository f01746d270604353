// Takes a family through drawn histories of words, turns and changes of setup, while a plain ledger
// notes who has sealed since a word was last replaced or added, and whose that was.
import random
import ./gathering
import ./helpers { easygoing, idea, party_with, with_words }
import ./party { Party }

const names: List<Text> = ["Ann", "Ben", "Cy", "Di", "Ed"]

test "a result needs a seal from everybody since the last new word" (seed: u32) {
  var rng = random.new(u64(seed)), party = party_with([idea("Tea", 100)])
  var family = with_words(party, party.siblings)
  var words = Map.of(party.siblings, name => (name, name))
  var sealed = Set<Text>(), named = Set<Text>()
  for step in 0..120 {
    seat = rng.below(party.siblings.size)
    name = copy party.siblings[seat]
    has_all_words = words.size == party.siblings.size
    match rng.below(24) {
      0 => {
        family.forget(seat)
        _ = words.swap_remove(name)
        _ = named.add(name)
        sealed = Set()
      }
      1 => {
        absent = rng.below(names.size)
        siblings = names.filter(it => it != names[absent])
        for it in siblings {
          if not party.siblings.has(it) { _ = named.add(it) }
        }

        party = Party { ..party, siblings }
        family = family.reopened(party)
        words.retain((it, _) => siblings.has(it))
        sealed = Set()
      }
      2..=11 => {
        expect family.choose_word(seat, "{step}") == not words.has(name)
        _ = words.get_or_insert(name, "{step}")
      }
      else => {
        is_taken = family.answer(seat, words.get(name) else "", easygoing(party, 500))
        expect is_taken == (has_all_words and sealed.size < party.siblings.size)
        if is_taken { _ = sealed.add(name) }
      }
    }

    is_complete = sealed.size == party.siblings.size
    if is_complete { named = Set() }
    expect (family.board() is :decided(_)) == is_complete
    expect family.new_words == party.siblings.filter(it => named.has(it))
  }
}

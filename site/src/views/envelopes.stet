// An envelope for each sibling to pick, and below them a tally of those who are done.
import ../session/screen
import ./ornaments { EnvelopeArt }

pub view Envelopes(
  names: [Text],
  are_done: [Bool],
  when_done: Str = "Sealed",
  when_waiting: Str = "Take your turn",
  tallied_as: Str? = "sealed",
  has_wax: Bool = true,
) {
  <ul class="envelopes bare">
    for seat, name in names key seat {
      <li>
        <button class="plain" on.click={screen.show(:private(:handover(seat, name)))}>
          <EnvelopeArt name={name} is_sealed={has_wax and are_done[seat]}/>
          <strong>{name}</strong>
          <small class.waiting={not are_done[seat]}>
            if are_done[seat] { {when_done} } else { {when_waiting} }
          </small>
        </button>
      </li>
    }
  </ul>
  if tallied_as is some(words) {
    <p class="tally" role="status">"{are_done.count(it => it)} of {names.size} {words}"</p>
  }
}

// The shared screen between turns, with an envelope for each sibling.
import widgets/dialog
import ../rules/party { Party }
import ../session
import ./frame { Title }
import ./ornaments { EnvelopeArt }

pub view FirstRound(party: Party, have_answered: [Bool]) {
  answered = have_answered.count(it => it)

  <main class="screen">
    <Title
      eyebrow="Fifty years of {party.parents}"
      heading={if answered == 0 { "Who’ll go first?" } else { "Who’s next?" }}
    >
      "Pick your envelope and take the device somewhere quiet. "
      "The order you go in makes no difference to the plan."
    </Title>
    <Envelopes names={party.siblings} are_sealed={have_answered}/>
    <p class="tally" role="status">"{answered} of {have_answered.size} sealed"</p>
    <Housekeeping/>
  </main>
}

pub view Envelopes(names: [Text], are_sealed: [Bool]) {
  <ul class="envelopes bare">
    for seat, name in names key seat {
      <li>
        <button class="plain" on.click={session.hand_to(seat, name)}>
          <EnvelopeArt name={name} is_sealed={are_sealed[seat]}/>
          <strong>{name}</strong>
          <small class.waiting={not are_sealed[seat]}>
            if are_sealed[seat] { "Sealed" } else { "Take your turn" }
          </small>
        </button>
      </li>
    }
  </ul>
}

pub view Housekeeping() {
  <div class="buttons housekeeping">
    <button class="ghost small" on.click={session.show_setup()}>"Change the setup"</button>
    <button class="ghost small" on.click={ask_to_erase()}>"Erase everything"</button>
  </div>
}

action ask_to_erase() {
  skip if running

  detail = "The setup, everybody’s answers and any plan will be gone from this device."
  if await dialog.confirm(
    "Erase everything?",
    detail: detail,
    accept: "Erase",
    is_destructive: true,
  ) {
    session.erase()
  }
}

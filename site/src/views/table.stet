// The shared screen between turns, with an envelope for each sibling.
import ../rules/party { Party }
import ../session/asking { ask }
import ../session/changes
import ../session/family
import ../session/outcome
import ../session/screen
import ./frame { Title }
import ./new_words { NewWords }
import ./ornaments { EnvelopeArt }

pub view ChoosingWords(party: Party, have_words: [Bool]) {
  <main class="screen">
    <Title eyebrow="Do this while you’re all together" heading="Choose your secret words">
      "Each of you picks your own envelope and gives it a word, in any order. "
      "No interview opens until everybody has one."
    </Title>
    <NewWords/>
    <Envelopes
      names={party.siblings}
      are_done={have_words}
      when_done="Has a word"
      when_waiting="Pick a word"
      has_wax={false}
    />
    <p class="tally" role="status">
      "{have_words.count(it => it)} of {have_words.size} words chosen"
    </p>
    <Housekeeping/>
  </main>
}

pub view FirstRound(party: Party, have_answered: [Bool]) {
  answered = have_answered.count(it => it)

  <main class="screen">
    <Title
      eyebrow="Fifty years of {party.parents}"
      heading={if answered == 0 { "Who’ll go first?" } else { "Who’s next?" }}
    >
      "Pick your envelope and take the device somewhere quiet. "
      "The order you go in makes no difference to the plan."
    </Title>
    <NewWords/>
    <Envelopes names={party.siblings} are_done={have_answered}/>
    <p class="tally" role="status">"{answered} of {have_answered.size} sealed"</p>
    <Housekeeping/>
  </main>
}

pub view SecondRound(party: Party, have_replied: [Bool]) {
  <main class="screen">
    <Title eyebrow="Second round" heading="You’re close. Once more around">
      "A small concession could make a real difference. Everybody takes a turn, even if there’s "
      "nothing to ask them, so that nobody stands out."
    </Title>
    <Envelopes names={party.siblings} are_done={have_replied}/>
    <p class="tally" role="status">
      "{have_replied.count(it => it)} of {have_replied.size} sealed"
    </p>
    <Housekeeping can_reopen={true}/>
  </main>
}

// Keeps the result covered until the device is back from the last sibling's turn.
pub view Curtain(party: Party) {
  <main class="screen">
    <Title eyebrow="Fifty years of {party.parents}" heading="Every envelope is sealed">
      "Put the device where all of you can see it."
    </Title>
    <div class="pile">
      for seat, name in party.siblings key seat { <EnvelopeArt name={name} is_sealed={true}/> }
    </div>
    <div class="buttons">
      <button class="large primary" on.click={outcome.lift_curtain()}>"We’re all here"</button>
    </div>
  </main>
}

pub view Envelopes(
  names: [Text],
  are_done: [Bool],
  when_done: Str = "Sealed",
  when_waiting: Str = "Take your turn",
  has_wax: Bool = true,
) {
  <ul class="envelopes bare">
    for seat, name in names key seat {
      <li>
        <button class="plain" on.click={screen.show(:private(:handover(seat, name)))}>
          <EnvelopeArt name={name} is_sealed={has_wax and are_done[seat]}/>
          <strong>{name}</strong>
          <small class.waiting={not are_done[seat]}>
            if are_done[seat] { {when_done} } else { {when_waiting} }
          </small>
        </button>
      </li>
    }
  </ul>
}

pub view Housekeeping(can_reopen: Bool = false) {
  <div class="buttons housekeeping">
    if can_reopen {
      <button class="ghost small" on.click={ask_to_reopen()}>"Reopen the questions"</button>
    }
    <button class="ghost small" on.click={screen.show(:setup)}>"Change the setup"</button>
    <button class="ghost small" on.click={ask_to_erase()}>"Erase everything"</button>
  </div>
}

action ask_to_reopen() {
  skip if running

  detail = "Each of you will look over your answers and seal them again, and the result may change."
  if await ask("Reopen the questions?", detail, accept: "Reopen") {
    changes.save(:set_up(family.party else return))
  }
}

action ask_to_erase() {
  skip if running

  detail = "The setup, everybody’s answers and any plan or bills will be gone from this device."
  if await ask("Erase everything?", detail, accept: "Erase", is_destructive: true) {
    changes.save(:erase)
  }
}

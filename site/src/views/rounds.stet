// The shared screen between turns, in each round that leads to a plan.
import ../rules/party { Party }
import ./envelopes { Envelopes }
import ./frame { Title }
import ./housekeeping { Housekeeping }
import ./new_words { NewWords }

pub view ChoosingWords(party: Party, have_words: [Bool]) {
  <main class="screen">
    <Title eyebrow="Do this while you’re all together" heading="Choose your secret words">
      "Each of you picks your own envelope and gives it a word, in any order. "
      "No interview opens until everybody has one."
    </Title>
    <NewWords/>
    <Envelopes
      names={party.siblings}
      are_done={have_words}
      when_done="Has a word"
      when_waiting="Pick a word"
      tallied_as="words chosen"
      has_wax={false}
    />
    <Housekeeping/>
  </main>
}

pub view FirstRound(party: Party, have_answered: [Bool]) {
  <main class="screen">
    <Title
      eyebrow="Fifty years of {party.parents}"
      heading={if have_answered.has(true) { "Who’s next?" } else { "Who’ll go first?" }}
    >
      "Pick your envelope and take the device somewhere quiet. "
      "The order you go in makes no difference to the plan."
    </Title>
    <NewWords/>
    <Envelopes names={party.siblings} are_done={have_answered}/>
    <Housekeeping/>
  </main>
}

pub view SecondRound(party: Party, have_replied: [Bool]) {
  <main class="screen">
    <Title eyebrow="Second round" heading="You’re close. Once more around">
      "A small concession could make a real difference. Everybody takes a turn, even if there’s "
      "nothing to ask them, so that nobody stands out."
    </Title>
    <Envelopes names={party.siblings} are_done={have_replied}/>
    <Housekeeping can_reopen={true}/>
  </main>
}

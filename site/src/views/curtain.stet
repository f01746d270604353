// Keeps the result covered until the device is back from the last sibling's turn.
import ../rules/party { Party }
import ../session/outcome
import ./frame { Title }
import ./ornaments { EnvelopeArt }

pub view Curtain(party: Party) {
  <main class="screen">
    <Title eyebrow="Fifty years of {party.parents}" heading="Every envelope is sealed">
      "Put the device where all of you can see it."
    </Title>
    <div class="pile">
      for seat, name in party.siblings key seat { <EnvelopeArt name={name} is_sealed={true}/> }
    </div>
    <div class="buttons">
      <button class="large primary" on.click={outcome.lift_curtain()}>"We’re all here"</button>
    </div>
  </main>
}

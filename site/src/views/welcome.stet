// The first screen, which says what the page is for.
import icons { Icon }
import ../session/changes
import ../session/screen
import ./calendar { likely_anniversary }
import ./ornaments { EnvelopeArt, Wreath }

pub view Welcome() {
  <main class="screen">
    <div class="hero">
      <div class="pitch">
        <p class="eyebrow">"For your parents’ fiftieth"</p>
        <h1>"A party we can " <em>"all"</em> " afford"</h1>
        <p class="lede">
          "Nobody wants to be the one who says it’s too much. So don’t say it. Pass this around, "
          "answer in private, and get one plan that fits every one of you."
        </p>
        <div class="buttons">
          <button class="large primary" on.click={screen.show(:setup)}>"Plan ours"</button>
          <button class="large ghost" on.click={changes.save(:begin_example(likely_anniversary()))}>
            "Try an example family"
          </button>
        </div>
      </div>
      <div class="still-life" aria-hidden="true">
        <div class="invitation"><Wreath>"50"</Wreath><p>"golden years"</p></div>
        for i, name in ["A", "B", "C", "D"] key i {
          <EnvelopeArt name={name} is_sealed={true} class="fanned fanned-{i}"/>
        }
      </div>
    </div>
    <ol class="steps bare">
      <li>
        <Icon name={icons.eye_off}/>
        <h2>"Answer alone"</h2>
        <p>
          "Take the device in turn. Say what you can spend, when you’re free and what you’d do."
        </p>
      </li>
      <li>
        <Icon name={icons.scale}/>
        <h2>"Let the page be tactful"</h2>
        <p>
          "It tests each celebration against all your limits, and never says whose was the reason."
        </p>
      </li>
      <li>
        <Icon name={icons.party_popper}/>
        <h2>"Open one plan"</h2>
        <p>
          "A date, a job list and shares that add up exactly. Nobody gives more than they offered."
        </p>
      </li>
    </ol>
  </main>
}

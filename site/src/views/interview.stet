// One sibling's private interview, a step at a time.
import icons { Icon }
import ../rules/answers { Answers }
import ../rules/draft { Draft, Step }
import ../rules/party { Party }
import ../session/changes
import ../session/screen { Guest }
import ./frame { PrivateFrame, Title }
import ./new_words { NewWords }
import ./questions
import ./unsaved { form_exit }
import ./wording

pub view Interview(party: Party, guest: Guest, earlier: Answers?) {
  var draft = Draft(party, earlier)
  var step = Step.wishes
  var has_tried = false
  live is_touched = @draft != Draft(party, earlier)
  live exit = form_exit(@is_touched, on.leave: screen.show(:shared))
  live problem = @draft.problem(party, @step)

  fn go(by: Int) {
    @step = Step.all[Int(@step) + by]
    @has_tried = false
  }

  fn go_on() {
    @has_tried = true
    if @problem is not none { return }
    if @step != :seal { return go(1) }
    changes.save(:answer(guest, @draft.finished() else panic("every step is answered")))
  }

  <PrivateFrame name={guest.name} on.leave={@exit.leave()}>
    <main class="screen">
      <Progress step={@step}/>
      // Autocomplete is off, or the browser would suggest the last sibling's figures to the next.
      <form key={@step.name} autocomplete="off" class.checked={@has_tried} on.submit={go_on()}>
        <Title
          eyebrow="{@step.label} · {Int(@step) + 1} of {Step.all.size}"
          heading={question(@step)}
        >
          {advice(@step)}
        </Title>
        match @step {
          :wishes => <questions.Wishes party={party} draft={edit @draft}/>
          :dates => <questions.Dates party={party} draft={edit @draft}/>
          :travel => <questions.Travel party={party} draft={edit @draft}/>
          :money => <questions.Budget party={party} draft={edit @draft}/>
          :jobs => <questions.Jobs party={party} draft={edit @draft}/>
          :fairness => <questions.Fairness party={party} draft={edit @draft}/>
          :seal => <Seal draft={@draft}/>
        }
        if @has_tried and @problem is some(text) { <p class="problem" role="alert">{text}</p> }
        <div class="buttons">
          if @step != :wishes {
            <button type="button" class="large ghost" on.click={go(-1)}>
              <Icon name={icons.arrow_left}/>"Back"
            </button>
          }
          <button class="large primary">
            if @step == :seal { "Seal my answers" } else { "Next" <Icon name={icons.arrow_right}/> }
          </button>
        </div>
      </form>
    </main>
  </PrivateFrame>
}

view Progress(step: Step) {
  <div class="progress" aria-hidden="true">
    for other in Step.all { <span class.reached={Int(other) <= Int(step)}></span> }
  </div>
}

view Seal(draft: Draft) {
  <div class="sheet">
    if draft.budget is some(budget) and draft.hours is some(most) {
      <p class="promise">
        "The plan won’t ask you for more than " <strong>{wording.money(budget)}</strong>
        ", travel included, or " <strong>{wording.hours(most)}</strong>
        ", unless you agree to it in private."
      </p>
    }
  </div>
  <NewWords/>
}

table question(step: Step) -> Str {
  :wishes   => "If money were no object…"
  :dates    => "When could you be there?"
  :travel   => "What would getting there cost you?"
  :money    => "What can you really spend?"
  :jobs     => "What would you take on?"
  :fairness => "What seems fair to you?"
  :seal     => "Seal your envelope"
}

table advice(step: Step) -> Str {
  :wishes   => "Ignore the prices for now. If you rule one out, it’s out, and the page won’t say who did it."
  :dates    => "A date that you could make at a pinch is used only if you say yes to it later."
  :travel   => "Count the trip there and back, and any nights away. Put 0 if it’s on your doorstep."
  :money    => "Give the most that wouldn’t worry you, with travel included. It’s a ceiling, and not a pledge."
  :jobs     => "You’ll never be given a job that you turn down. Some can be hired out if nobody takes them."
  :fairness => "Each of these happens only if every one of you says yes. The page won’t say who said no."
  :seal     => "You can come back and change your answers until the last envelope is sealed."
}

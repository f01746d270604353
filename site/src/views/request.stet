// One sibling's turn in the second round.
import icons { Icon }
import locale
import time { Date }
import ../rules/answers { Concession, Stance }
import ../session/changes
import ../session/screen { Guest }
import ./choice { Choice }
import ./frame { PrivateFrame, Title }
import ./unsaved { form_exit }
import ./wording { hours, money }

type Favor = money | hours | date(Date)

fn favors(asked: Concession) -> List<Favor> {
  var all = List<Favor>()
  if asked.money > 0 { all.push(:money) }
  if asked.hours > 0 { all.push(:hours) }
  all + asked.dates.map(date => Favor.date(date))
}

fn granted(asked: Concession, replies: Map<Favor, Stance>) -> Concession {
  Concession {
    money: if replies.get(:money) == :yes { asked.money } else { 0 },
    hours: if replies.get(:hours) == :yes { asked.hours } else { 0 },
    dates: asked.dates.filter(date => replies.get(:date(date)) == :yes),
  }
}

fn question(favor: Favor, asked: Concession) -> Text {
  match favor {
    :money => "Could you spend up to {money(asked.money)} more?"
    :hours => "Could you give up to {hours(asked.hours)} more?"
    :date(date) => "Could you make {locale.date(date, :full)}?"
  }
}

pub view Request(guest: Guest, asked: Concession) {
  var replies = Map<Favor, Stance>()
  var has_tried = false
  live is_touched = @replies.size > 0
  live exit = form_exit(@is_touched, on.leave: screen.show(:shared))
  live is_complete = favors(asked).all(favor => @replies.has(favor))

  fn seal() {
    @has_tried = true
    if @is_complete { changes.save(:reply(guest, granted(asked, @replies))) }
  }

  <PrivateFrame name={guest.name} on.leave={@exit.leave()}>
    <main class="screen">
      if favors(asked).is_empty() {
        <Title eyebrow="Second round" heading="There’s nothing to ask of you">
          "Your answers are fine as they are. Count to ten before you hand this back, so that every "
          "turn looks alike."
        </Title>
      } else {
        <Title eyebrow="Second round" heading="Would a little more be all right?">
          "No is a perfectly good answer, and the page won’t say who gave it. A yes is used only if "
          "it makes a plan possible, or brings one that you love more as a family."
        </Title>
        <ul class="questions bare">
          for i, favor in favors(asked) key i {
            <Choice
              label={question(favor, asked)}
              options={[(:yes, "Yes"), (:no, "No")]}
              chosen={@replies.get(favor)}
              on.choose={@replies[favor] = value}
            >
              match favor {
                :money => <Icon name={icons.wallet}/>
                :hours => <Icon name={icons.clock}/>
                :date(_) => <Icon name={icons.calendar}/>
              }
            </Choice>
          }
        </ul>
      }
      if @has_tried and not @is_complete {
        <p class="problem" role="alert">"Answer yes or no to each."</p>
      }
      <div class="buttons">
        <button class="large primary" on.click={seal()}>"Seal my reply"</button>
      </div>
    </main>
  </PrivateFrame>
}

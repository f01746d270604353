// What the shared screen says when nothing fits.
import ../session/screen
import ./frame { Title }
import ./housekeeping { Housekeeping }
import ./ornaments { Wreath }

pub view NoPlan(has_a_date: Bool) {
  <main class="screen">
    <div class="title"><Wreath>"50"</Wreath></div>
    <Title eyebrow="It’s nobody’s fault" heading="Nothing fits everybody yet">
      if has_a_date {
        "Try adding something simpler, with fewer jobs or in another place, and another date or two. "
      } else {
        "There’s no date that all of you can make, so try adding a few more. "
      }
      "Your answers are kept, and each of you will only have to look them over."
    </Title>
    <div class="buttons">
      <button class="large primary" on.click={screen.show(:setup)}>"Add ideas or dates"</button>
    </div>
    <Housekeeping can_reopen={true}/>
  </main>
}

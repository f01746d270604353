// What's inside one sibling's envelope once there's a plan.
import ../rules/results { Envelope }
import ../session/family
import ../session/screen
import ./frame { PrivateFrame, Title }
import ./pictures { JobIcon }
import ./wording { hours, money }

pub view Letter(name: Str, envelope: Envelope) {
  <PrivateFrame name={name} on.leave={screen.show(:shared)}>
    <main class="screen">
      <Title eyebrow="{name}’s part" heading="Your share is {money(envelope.share)}">
        "Shares are as even as everybody’s limits allow."
        if envelope.credit.travel > 0 {
          " Your {money(envelope.credit.travel)} of travel counted toward yours."
        }
        if envelope.credit.work > 0 { " Your work counted as {money(envelope.credit.work)}." }
        if family.has_bills {
          " This is your planned share. “Settle up” gives your final one."
        }
      </Title>
      <Spending envelope={envelope}/>
      <Work envelope={envelope}/>
      <div class="buttons">
        <button class="large primary" on.click={screen.show(:shared)}>"Close my envelope"</button>
      </div>
    </main>
  </PrivateFrame>
}

view Spending(envelope: Envelope) {
  spent = envelope.share + envelope.fare

  <section class="sheet money">
    <header><h2>"Money"</h2><p>{against_offer(spent, envelope.budget, money)}</p></header>
    <Gauge main={envelope.share} other={envelope.fare} limit={envelope.budget}/>
    <ul class="lines bare">
      <li>
        <span class="key main">"Your share of the party"</span><span>{money(envelope.share)}</span>
      </li>
      <li><span class="key other">"Your own travel"</span><span>{money(envelope.fare)}</span></li>
    </ul>
  </section>
}

view Work(envelope: Envelope) {
  <section class="sheet time">
    <header>
      <h2>"Time"</h2><p>{against_offer(envelope.hours, envelope.hours_offered, hours)}</p>
    </header>
    <Gauge main={envelope.hours} limit={envelope.hours_offered}/>
    if envelope.tasks.is_empty() { <p class="hint">"You have no jobs. Just be there."</p> }
    <ul class="lines bare">
      for i, task in envelope.tasks key i {
        <li>
          <span class="medallion"><JobIcon job={task.job}/></span>
          <span class="words">{task.job.label}</span>
          <span>{hours(task.hours)}</span>
        </li>
      }
    </ul>
  </section>
}

fn against_offer(used: Int, offered: Int, describe: fn(Int) -> Text) -> Text {
  if used <= offered {
    return "{describe(used)} of the {describe(offered)} you offered"
  }

  "The {describe(offered)} you offered, and {describe(used - offered)} of the extra you agreed to"
}

// A bar that's full at the limit, or at the total if a concession took it past that.
view Gauge(main: Int, other: Int = 0, limit: Int) {
  whole = F64(max(1, max(limit, main + other)))

  <div class="gauge" aria-hidden="true">
    <span class="main" style.width="{(F64(main) * 100.0 / whole).round_to(1)}%"></span>
    <span class="other" style.width="{(F64(other) * 100.0 / whole).round_to(1)}%"></span>
  </div>
}

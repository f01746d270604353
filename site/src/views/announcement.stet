// The plan, as everybody may see it.
import locale
import ../rules/gathering { Ledger }
import ../rules/options { Option }
import ../rules/party { Party }
import ../rules/results { Announcement }
import ../rules/roster { Duty }
import ../session/family
import ../session/outcome
import ./bill_list { Bills }
import ./envelopes { Envelopes }
import ./housekeeping { Housekeeping }
import ./keepsakes { Keepsakes }
import ./ornaments { Confetti, Wreath }
import ./pictures { JobIcon, PictureIcon }
import ./shares { Shares }
import ./wording { hours, money, worker_name }

pub view PlanScreen(party: Party, plan: Announcement, ledger: Ledger) {
  if outcome.is_celebrating { <Confetti/> }
  <main class="screen">
    <Summary party={party} plan={plan}/>
    if family.has_bills {
      <Bills party={party} ledger={ledger} planned_cost={plan.option.cost()}/>
    }
    <section class="title on-screen">
      <h2>"Open your own envelope"</h2>
      <p class="lede">"It has your share and your jobs, beside what you offered."</p>
      <Envelopes
        names={party.siblings}
        are_done={party.siblings.map(_ => true)}
        when_done="Open in private"
        tallied_as={none}
      />
    </section>
    <section class="title on-screen">
      <p class="lede">"A plan’s prices are guesses. The real bills are shared through a kitty."</p>
      <button class="large primary" on.click={outcome.show_kitty()}>"Settle up"</button>
    </section>
    <Keepsakes party={party} plan={plan} ledger={ledger}/>
    <Tested party={party} plan={plan}/>
    <Housekeeping can_reopen={true}/>
  </main>
}

pub view Summary(party: Party, plan: Announcement) {
  <Invitation party={party} option={plan.option}/>
  <div class="halves">
    <Jobs party={party} roster={plan.option.roster}/>
    <Costs party={party} plan={plan}/>
  </div>
}

view Invitation(party: Party, option: Option) {
  <header class="invitation title">
    <Wreath><PictureIcon picture={option.idea.picture}/></Wreath>
    <p class="eyebrow">"Fifty years of {party.parents}"</p>
    <h1 tabindex="-1" autofocus>{option.idea.name}</h1>
    <p class="when">{locale.date(option.date, :full)}</p>
    <p class="where">{option.idea.place}</p>
    <p class="hint">"Everybody can come, and nobody gives more than they offered."</p>
  </header>
}

view Jobs(party: Party, roster: [Duty]) {
  <section class="sheet">
    <h2>"Who does what"</h2>
    if roster.is_empty() { <p class="hint">"There’s nothing to do but turn up."</p> }
    <ul class="jobs lines bare">
      for i, duty in roster key i {
        <li>
          <span class="medallion"><JobIcon job={duty.task.job}/></span>
          <div class="words">
            <span>{duty.task.job.label}</span><small>{hours(duty.task.hours)}</small>
          </div>
          <strong class.hired={duty.worker is :hired}>{worker_name(party, duty.worker)}</strong>
        </li>
      }
    </ul>
  </section>
}

view Costs(party: Party, plan: Announcement) {
  option = plan.option

  <section class="sheet">
    <h2>
      if family.has_bills { "What was planned" } else { "What it costs" }
    </h2>
    <ul class="costs lines bare">
      <li><span>{option.idea.name}</span><span>{money(option.idea.cost)}</span></li>
      for i, duty in option.roster key i {
        if duty.worker is :hired and duty.task.hire is some(price) {
          <li><span>"{duty.task.job.label}, hired"</span><span>{money(price)}</span></li>
        }
      }
      <li class="total"><span>"To share"</span><span>{money(option.cost())}</span></li>
    </ul>
    <Shares
      names={party.siblings}
      shares={plan.shares}
      total={option.cost()}
      noun={if family.has_bills { "planned shares" } else { "shares" }}
    />
    <p class="hint">
      "Each of you pays for your own travel. That’s been allowed for within your limit."
    </p>
  </section>
}

view Tested(party: Party, plan: Announcement) {
  <section class="sheet on-screen">
    <h2>"What was tested"</h2>
    <ul class="tested bare">
      for idea in party.ideas key idea.name {
        is_chosen = idea.name == plan.option.idea.name
        fits = is_chosen or plan.within_reach.has(idea.name)
        <li class.chosen={is_chosen} class.set-aside={not fits}>
          <span class="medallion"><PictureIcon picture={idea.picture}/></span>
          <div class="words">
            <span>{idea.name}</span>
            <small>
              if is_chosen { "Chosen" } else if fits { "Also fits" } else { "Set aside" }
            </small>
          </div>
        </li>
      }
    </ul>
    <p class="hint">
      "Of those that fit, the most loved was chosen, and "
      if family.tie_break == :listed_price { "the lower listed price" } else { "the cheaper" }
      " in a tie. An idea can be set aside for money, time, travel or taste. The page never says "
      "which, or whose."
    </p>
  </section>
}

// The questions at each step of the interview.
import icons { Icon }
import locale
import ../rules/answers { Proposal, Stance }
import ../rules/draft { Draft }
import ../rules/party { Job, Party }
import ./choice { Choice }
import ./pictures { JobIcon, PictureIcon }
import ./wording { distance_from, hours, money }

pub view Wishes(party: Party, edit draft: Draft) {
  <ul class="questions bare">
    for idea in party.ideas key idea.name {
      <Choice
        label={idea.name}
        detail="{idea.place} · from {money(idea.cost)} between you"
        options={[(:yes, "Love it"), (:maybe, "Fine"), (:no, "Rule it out")]}
        chosen={@draft.choices.wishes.get(idea.name)}
        on.choose={@draft.choices.wishes[idea.name] = value}
      >
        <PictureIcon picture={idea.picture}/>
      </Choice>
    }
  </ul>
}

pub view Dates(party: Party, edit draft: Draft) {
  <ul class="questions bare">
    for date in party.dates key date.day_number() {
      <Choice
        label={locale.date(date, :full)}
        detail={distance_from(party.anniversary, date)}
        options={[(:yes, "I’m free"), (:maybe, "At a pinch"), (:no, "I can’t")]}
        chosen={@draft.choices.dates.get(date)}
        on.choose={@draft.choices.dates[date] = value}
      >
        <Icon name={icons.calendar}/>
      </Choice>
    }
  </ul>
}

pub view Travel(party: Party, edit draft: Draft) {
  <ul class="questions bare">
    for i, journey in @draft.journeys key journey.place {
      there = party.ideas.filter(idea => idea.place == journey.place).map(idea => idea.name)
      <li class="question" class.open={journey.trip() is none}>
        <span class="medallion"><Icon name={icons.map_pin}/></span>
        <div class="words"><strong>{journey.place}</strong><small>{there.join(" · ")}</small></div>
        <div class="trip">
          <div class="input">
            <span>{party.currency.symbol}</span>
            <input
              inputmode="numeric"
              aria-label="Cost for {journey.place}"
              disabled={journey.is_too_far}
              value={edit @draft.journeys[i].fare}
            />
          </div>
          <label>
            <input type="checkbox" checked={edit @draft.journeys[i].is_too_far}/>"Can’t go"
          </label>
        </div>
      </li>
    }
  </ul>
}

pub view Budget(party: Party, edit draft: Draft) {
  <div class="sheet">
    <div class="input amount">
      <span>{party.currency.symbol}</span>
      <input inputmode="numeric" aria-label="The most I can spend" value={edit @draft.budget}/>
    </div>
    if @draft.budget is some(budget) {
      <ul class="leftovers bare">
        for journey in @draft.journeys key journey.place {
          :fare(fare) = (journey.trip() else continue) else continue
          <li>
            <strong>"{journey.place}: "</strong>
            if fare > budget {
              "getting there costs {money(fare - budget)} more than this"
            } else {
              "up to {money(budget - fare)} for the party"
              if fare > 0 { ", after {money(fare)} of travel" }
            }
          </li>
        }
      </ul>
    }
  </div>
}

pub view Jobs(party: Party, edit draft: Draft) {
  <ul class="questions bare">
    <li class="question" class.open={@draft.hours is none}>
      <span class="medallion"><Icon name={icons.clock}/></span>
      <div class="words">
        <strong>"The most time I can give"</strong><small>"For all my jobs together"</small>
      </div>
      <div class="input hours">
        <input inputmode="numeric" aria-label="The most time I can give" value={edit @draft.hours}/>
        <span>"hours"</span>
      </div>
    </li>
    for job in party.jobs() key job.name {
      <Choice
        label={job.label}
        detail={time_needed(party, job)}
        options={[(:yes, "Gladly"), (:maybe, "If needed"), (:no, "Not me")]}
        chosen={@draft.choices.jobs.get(job)}
        on.choose={@draft.choices.jobs[job] = value}
      >
        <JobIcon job={job}/>
      </Choice>
    }
  </ul>
}

fn time_needed(party: Party, job: Job) -> Text {
  tasks = party.ideas.flat_map(idea => idea.tasks.filter(task => task.job == job))
  lengths = tasks.map(task => Int(task.hours))
  (least, most) = (lengths.min() else 0, lengths.max() else 0)
  if least == most { hours(most) } else { "{least} to {hours(most)}" }
}

pub view Fairness(party: Party, edit draft: Draft) {
  <ul class="questions bare">
    <Vote
      proposal={:count_travel}
      draft={edit @draft}
      label="Should travel count toward a share?"
      detail="Whoever spends more on getting there would pay less for the party."
    >
      <Icon name={icons.map_pin}/>
    </Vote>
    <Vote
      proposal={:count_work}
      draft={edit @draft}
      label="Should work count toward a share?"
      detail="Each hour on a job would count the same as paying {money(party.hourly_rate)}."
    >
      <Icon name={icons.clock}/>
    </Vote>
    <Vote
      proposal={:show_shares}
      draft={edit @draft}
      label="May everybody see the shares?"
      detail="They stay in the envelopes anyway if travel counts, or if one is at somebody’s limit."
    >
      <Icon name={icons.eye}/>
    </Vote>
  </ul>
}

view Vote(proposal: Proposal, edit draft: Draft, label: Str, detail: Str, children: view()) {
  <Choice
    label={label}
    detail={detail}
    options={[(:yes, "Yes"), (:no, "No")]}
    chosen={@draft.choices.votes.get(proposal)
      .map(is_for => if is_for { Stance.yes } else { Stance.no })}
    on.choose={@draft.choices.votes[proposal] = value == :yes}
  >
    children()
  </Choice>
}

// Where the family says who they are and what's on the table.
import icons { Icon }
import locale
import time { Date }
import ../rules/ideas { usual_ideas }
import ../rules/party {
  Currency, Money, Party, max_dates, max_siblings, min_siblings, saturdays_around,
}
import ../session/asking { ask }
import ../session/changes
import ../session/family
import ../session/screen
import ./calendar { likely_anniversary, today }
import ./frame { Title }
import ./idea_list { Ideas }
import ./unsaved { form_exit }

fn blank_party() -> Party {
  anniversary = likely_anniversary()
  Party {
    parents: "",
    anniversary,
    siblings: ["", "", "", ""],
    dates: saturdays_around(anniversary, today()),
    ideas: usual_ideas,
  }
}

pub view Setup() {
  var untouched = family.party else blank_party()
  var draft = @untouched
  var anniversary: Date? = @draft.anniversary
  var hourly_rate: Money? = @draft.hourly_rate
  var has_tried = false
  live is_touched = @draft != @untouched or @hourly_rate != @untouched.hourly_rate
  live exit = form_exit(@is_touched, on.leave: screen.show(:shared))
  live problem = if @anniversary is none {
    some(Text("Give the date of the anniversary."))
  } else if @hourly_rate is none {
    some(Text("Say what an hour’s work is worth."))
  } else {
    @draft.tidied().problem()
  }

  // The suggested dates follow the anniversary, until the family chooses some of their own.
  fn move_anniversary() {
    moved = @anniversary else return
    if @draft.dates == saturdays_around(@draft.anniversary, today()) {
      @draft.dates = saturdays_around(moved, today())
    }

    @draft.anniversary = moved
  }

  action begin() {
    skip if running

    @has_tried = true
    if @problem is none and @hourly_rate is some(rate) {
      party = Party { ..@draft.tidied(), hourly_rate: rate }
      if await may_erase_answers(family.losing_answers(party)) { changes.save(:set_up(party)) }
    }
  }

  <main class="screen">
    <Title eyebrow="Do this part together" heading="What’s on the table?">
      "Nothing here is private, and nothing commits you. Leave in the ideas that seem too grand."
    </Title>
    <form id="setup" class="halves" autocomplete="off" on.submit={begin()}>
      <section class="sheet">
        <h2>"The family"</h2>
        <label>
          "Whose anniversary is it?"
          <input placeholder="Rose and Walter" value={edit @draft.parents}/>
        </label>
        <Siblings names={edit @draft.siblings}/>
        <div class="pair">
          <label>
            "Currency"
            <select value={edit @draft.currency}>
              for currency in Currency.all {
                <option value={currency.name}>"{currency.symbol} {currency.name}"</option>
              }
            </select>
          </label>
          <label>
            "An hour’s work is worth" <input inputmode="numeric" value={edit @hourly_rate}/>
          </label>
        </div>
        <p class="hint">
          "Work counts toward a share only if you all agree, in private, that it should."
        </p>
      </section>
      <section class="sheet">
        <h2>"The dates"</h2>
        <label>
          "The day of their fiftieth"
          <input type="date" value={edit @anniversary} on.change={move_anniversary()}/>
        </label>
        <Dates dates={edit @draft.dates}/>
      </section>
    </form>
    <Ideas ideas={edit @draft.ideas} currency={@draft.currency}/>
    if @has_tried and @problem is some(text) { <p class="problem" role="alert">{text}</p> }
    if family.is_example {
      <p class="hint reopens">
        "With other names, this becomes your own family, and the made-up answers are erased."
      </p>
    } else if family.party is not none {
      <p class="hint reopens">
        "Saving reopens everybody’s envelope. Your answers are kept, for you to look over and seal again."
      </p>
    }
    <div class="buttons">
      <button class="large ghost" on.click={@exit.leave()}>"Cancel"</button>
      <button class="large primary" form="setup">
        if family.party is none { "Start passing it around" } else { "Save and reopen" }
      </button>
    </div>
  </main>
}

fn may_erase_answers(names: [Text]) -> Bool {
  names.is_empty()
    or await ask(
      "Erase the answers of {names.join(" and ")}?",
      "Answers are kept by name, so anybody whose name is changed has to choose a word and answer again.",
      accept: "Erase",
      decline: "Go back",
      is_destructive: true,
    )
}

view Siblings(edit names: List<Text>) {
  <fieldset>
    <legend>"The siblings, from {min_siblings} to {max_siblings} of you"</legend>
    <div class="pair">
      for i in 0..@names.size {
        <input aria-label="Sibling {i + 1}" placeholder="Name" value={edit @names[i]}/>
      }
    </div>
    if @names.size < max_siblings {
      <button type="button" class="ghost small add" on.click={@names.push("")}>
        <Icon name={icons.plus}/>"Add a sibling"
      </button>
    }
  </fieldset>
}

view Dates(edit dates: List<Date>) {
  var extra: Date? = none
  var notice = ""

  fn add() {
    date = @extra else {
      @notice = "Pick a date first."
      return
    }

    if date < today() {
      @notice = "That day has gone by."
      return
    }

    if not @dates.has(date) { @dates = (@dates + [date]).sorted() }
    @extra = none
    @notice = ""
  }

  <fieldset>
    <legend>"Days when you could celebrate"</legend>
    if @dates.is_empty() {
      <p class="hint">
        "There are none yet. Add a few, so that one has a chance of suiting everybody."
      </p>
    }
    <ul class="dates bare" tabindex="-1">
      for date in @dates key date.day_number() {
        day = locale.date(date, :full)
        <li>
          {day}
          <button
            type="button"
            class="ghost icon small"
            aria-label="Remove {day}"
            on.click={@dates.retain(other => other != date)}
          >
            <Icon name={icons.x}/>
          </button>
        </li>
      }
    </ul>
    if @dates.size < max_dates {
      <div class="another">
        <input
          type="date"
          aria-label="Another date"
          value={edit @extra}
          on.keydown.enter.prevent={add()}
        />
        <button type="button" on.click={add()}>"Add date"</button>
      </div>
    }
    if not @notice.is_empty() { <p class="hint" role="status">{@notice}</p> }
  </fieldset>
}

// One sibling's private turn to settle up.
import icons { Icon }
import ../rules/gathering { Figures, Form, Ledger }
import ../rules/party { Money, Party }
import ../session/changes
import ../session/screen { Guest }
import ./bill_list { Bills }
import ./frame { PrivateFrame, Title }
import ./unsaved { form_exit }
import ./wording { money }

// A phone's number pad has no minus sign, so the kitty figure is a way and an amount.
type Way = put_in | taken_out

data Entries { fare: Money?, limit: Size?, way: Way, amount: Size? }

fn entries_for(figures: Figures) -> Entries {
  way = if figures.put_in < 0 { Way.taken_out } else { Way.put_in }
  Entries { fare: figures.fare, limit: figures.limit, way, amount: Size(figures.put_in.abs()) }
}

pub view FiguresTurn(party: Party, ledger: Ledger, planned_cost: Int, guest: Guest, form: Form) {
  var entries = entries_for(form.figures)
  var problem = ""
  live is_touched = @entries != entries_for(form.figures)
  live exit = form_exit(@is_touched, on.leave: screen.show(:shared))

  fn refuse(reason: Str) { @problem = reason }

  fn seal() {
    fare = @entries.fare else return refuse("Give a whole fare, from 0 to 1,000,000.")
    limit = @entries.limit else return refuse("Give a whole amount for your limit.")
    if limit < form.least_limit {
      return refuse("Your limit can’t be less than {money(form.least_limit)}.")
    }

    amount =
      @entries.amount else return refuse("Give a whole amount for the kitty, even if it’s 0.")
    put_in = if @entries.way is :taken_out { -Int(amount) } else { Int(amount) }
    changes.save(:seal_figures(guest, Figures { fare, limit, put_in }, form, ledger.bills))
  }

  <PrivateFrame name={guest.name} on.leave={@exit.leave()}>
    <main class="screen">
      <Title eyebrow="Settling up" heading="Are these figures right?">
        "You can come back and change them until the last turn is sealed."
      </Title>
      if form.gap is some(gap) {
        <p class="gap" role="note">
          "Last round, the family’s limits fell short of the bills by up to "
          <strong>{money(gap)}</strong>
          ". You don’t have to raise yours."
        </p>
      }
      <Bills party={party} ledger={ledger} planned_cost={planned_cost}/>
      // Autocomplete is off, or the browser would suggest the last sibling's figures to the next.
      <form autocomplete="off" novalidate on.submit={seal()}>
        <Questions
          symbol={party.currency.symbol}
          least_limit={form.least_limit}
          entries={edit @entries}
        />
        if not @problem.is_empty() { <p class="problem" role="alert">{@problem}</p> }
        <div class="buttons"><button class="large primary">"Seal my figures"</button></div>
      </form>
    </main>
  </PrivateFrame>
}

view Questions(symbol: Str, least_limit: Int, edit entries: Entries) {
  <ul class="questions bare">
    <li class="question">
      <span class="medallion"><Icon name={icons.map_pin}/></span>
      <div class="words">
        <strong>"My real fare"</strong><small>"There and back, with any nights away"</small>
      </div>
      <div class="input">
        <span>{symbol}</span>
        <input inputmode="numeric" aria-label="My real fare" value={edit @entries.fare}/>
      </div>
    </li>
    <li class="question">
      <span class="medallion"><Icon name={icons.wallet}/></span>
      <div class="words">
        <strong>"My limit, travel included"</strong>
        <small>
          "{money(least_limit)} or more. Money past a budget is used only once every budget is spent."
        </small>
      </div>
      <div class="input">
        <span>{symbol}</span>
        <input inputmode="numeric" aria-label="My limit" value={edit @entries.limit}/>
      </div>
    </li>
    <li class="question">
      <span class="medallion"><Icon name={icons.piggy_bank}/></span>
      <div class="words">
        <strong>"My kitty figure"</strong>
        <small>"What you’ve put in or taken out so far. Leave out any bills that you paid."</small>
      </div>
      <div class="kitty">
        <select aria-label="Put in or taken out" value={edit @entries.way}>
          <option value="put_in">"Put in"</option>
          <option value="taken_out">"Taken out"</option>
        </select>
        <div class="input">
          <span>{symbol}</span>
          <input inputmode="numeric" aria-label="My kitty figure" value={edit @entries.amount}/>
        </div>
      </div>
    </li>
  </ul>
}

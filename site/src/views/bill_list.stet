// The bills as everybody may see them, and the dialog that changes one.
import icons { Icon }
import widgets/dialog
import ../rules/bill_draft { BillDraft, payers_in }
import ../rules/bills { Bill, is_correction, max_bills, total_of }
import ../rules/gathering { Ledger }
import ../rules/party { Party }
import ../session/asking { ask }
import ../session/changes
import ../session/screen
import ./shares { Shares }
import ./unsaved { form_exit }
import ./wording { money, paid_by }

pub view Bills(party: Party, ledger: Ledger, planned_cost: Int, can_change: Bool = false) {
  <section class="sheet">
    <h2>"The bills"</h2>
    if ledger.bills.is_empty() { <p class="hint">"There are none yet."</p> }
    <ul class="bills lines bare" tabindex="-1">
      // A removal gives every row a new key, so Stet drops the rest of a double click. Otherwise
      // the button that was pressed would become the next bill's.
      for position, bill in ledger.bills key (position, ledger.bills.size) {
        <li>
          <div class="words">
            <strong>{bill.description}</strong>
            <small class.needs-payer={not bill.has_payer(party)}>{paid_by(party, bill)}</small>
          </div>
          <span>{money(bill.amount)}</span>
          if can_change { <Controls ledger={ledger} position={position}/> }
        </li>
      }
    </ul>
    if can_change {
      is_full = ledger.bills.size >= max_bills
      <div class="add">
        <button disabled={is_full} on.click={screen.show(:bill(ledger.bills.size))}>
          <Icon name={icons.plus}/>"Add a bill"
        </button>
        if is_full { <p class="hint">"There can be up to {max_bills} bills."</p> }
      </div>
    }
    <dl class="totals">
      <div><dt>"Planned"</dt><dd>{money(planned_cost)}</dd></div>
      <div class="real"><dt>"The bills come to"</dt><dd>{money(total_of(ledger.bills))}</dd></div>
    </dl>
    if ledger.standing is :paying(_, shares) {
      <h3>"Final shares"</h3>
      <Shares
        names={party.siblings}
        shares={shares}
        total={total_of(ledger.bills)}
        noun="final shares"
      />
    }
    if screen.current is :bill(position) {
      <Editor party={party} ledger={ledger} position={position}/>
    }
  </section>
}

view Controls(ledger: Ledger, position: Int) {
  description = ledger.bills[position].description

  <div class="controls">
    <button
      class="ghost icon"
      aria-label="Edit {description}"
      on.click={screen.show(:bill(position))}
    >
      <Icon name={icons.pencil}/>
    </button>
    <button
      class="ghost icon"
      aria-label="Remove {description}"
      on.click={change_bills(ledger, all_but(position, ledger.bills))}
    >
      <Icon name={icons.x}/>
    </button>
  </div>
}

// A new bill's position is just past the end.
view Editor(party: Party, ledger: Ledger, position: Int) {
  var draft = BillDraft(party, ledger.bills.get(position))
  var problem = ""
  live is_touched = @draft != BillDraft(party, ledger.bills.get(position))
  live exit = form_exit(@is_touched, on.leave: screen.show(:shared))

  fn save() {
    var changed = all_but(position, ledger.bills)
    bill = @draft.finished(party, changed) catch e {
      @problem = e.reason
      return
    }

    changed.insert(position, bill)
    change_bills(ledger, changed)
  }

  <dialog.Dialog class="editor" aria-label="Bill" on.close={@exit.leave()}>
    <form autocomplete="off" novalidate on.submit={save()}>
      <h2>
        if position < ledger.bills.size { "Change this bill" } else { "A new bill" }
      </h2>
      <label>
        "What was it for?" <input placeholder="Flowers" value={edit @draft.description}/>
      </label>
      <label>
        "Amount, in {party.currency.name}" <input inputmode="numeric" value={edit @draft.amount}/>
      </label>
      <label>
        "Who paid?"
        <select value={edit @draft.payer}>
          <option value="">"Choose…"</option>
          for choice, payer in payers_in(party) key choice {
            <option value="{choice}">
              if payer is :sibling(name) { {name} } else { "The kitty" }
            </option>
          }
        </select>
      </label>
      if position < ledger.bills.size {
        <p class="hint">"Changing only the description or the payer keeps everybody’s seal."</p>
      }
      if not @problem.is_empty() { <p class="problem" role="alert">{@problem}</p> }
      <footer>
        <button type="button" class="ghost" on.click={screen.show(:shared)}>"Discard"</button>
        <button class="primary">"Save"</button>
      </footer>
    </form>
  </dialog.Dialog>
}

fn all_but(position: Int, bills: [Bill]) -> List<Bill> {
  var others = List<Bill>()
  for at, bill in bills {
    if at != position { others.push(bill) }
  }

  others
}

action change_bills(seen: Ledger, changed: List<Bill>) {
  skip if running

  if is_correction(seen.bills, changed) or await may_unseal(seen) {
    changes.save(:set_bills(changed, seen))
  }
}

pub fn may_unseal(ledger: Ledger) -> Bool {
  if not ledger.standing.has_any_seal() { return true }
  detail =
    "There will be no final shares until each of you has sealed again. Your figures are kept, "
      + "so you’ll only be asked for the difference."
  await ask("Unseal everybody’s turn?", detail, accept: "Unseal", decline: "Go back")
}

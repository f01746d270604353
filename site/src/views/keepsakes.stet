// Ways to take the plan away. They have only what the shared screen has.
import icons { Icon }
import locale
import widgets/toasts
import ../rules/bills { total_of }
import ../rules/gathering { Ledger }
import ../rules/party { Party }
import ../rules/results { Announcement }
import ../session/outcome
import ./wording { amount_in, hours, paid_by, worker_name }

pub view Keepsakes(party: Party, plan: Announcement, ledger: Ledger) {
  <div class="buttons">
    <button on.click={copy_out(as_message(party, plan, ledger))}>
      <Icon name={icons.clipboard}/>"Copy for the family chat"
    </button>
    <button on.click={Window.print()}><Icon name={icons.printer}/>"Print"</button>
  </div>
}

action copy_out(message: Text) {
  skip if running

  if await Clipboard.write(message) {
    contents = if outcome.is_settling {
      "the plan and what’s on this screen"
    } else {
      "what’s on this screen"
    }

    toasts.show("Copied. It has only {contents}.", kind: :success)
  } else {
    toasts.show("This browser wouldn’t copy it.", kind: :error)
  }
}

fn as_message(party: Party, plan: Announcement, ledger: Ledger) -> Text {
  option = plan.option
  var lines: List<Text> = [
    "Fifty years of {party.parents}: {option.idea.name}",
    "{locale.date(option.date, :full)} · {option.idea.place}",
    "",
  ]
  for duty in option.roster {
    lines.push(
      "{duty.task.job.label} ({hours(duty.task.hours)}): {worker_name(party, duty.worker)}"
    )
  }

  lines.push("To share: {amount_in(party.currency, option.cost())}")
  (lines + share_lines(party, plan.shares else []) + bill_lines(party, ledger)).join("\n")
}

fn bill_lines(party: Party, ledger: Ledger) -> List<Text> {
  if ledger.bills.is_empty() { return [] }
  var lines: List<Text> = ["", "The real bills, in place of the planned cost:"]
  for bill in ledger.bills {
    lines.push(
      "{bill.description}: {amount_in(party.currency, bill.amount)} · {paid_by(party, bill)}"
    )
  }

  lines.push("The bills come to: {amount_in(party.currency, total_of(ledger.bills))}")
  :paying(_, some(shares)) = ledger.standing else return lines
  lines + ["", "Final shares:"] + share_lines(party, shares)
}

fn share_lines(party: Party, shares: [Int]) -> List<Text> {
  List.filled_by(
    shares.size,
    seat => "{party.siblings[seat]}: {amount_in(party.currency, shares[seat])}",
  )
}

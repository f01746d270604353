// Ways to take the plan away. They have only what the shared screen has.
import icons { Icon }
import locale
import widgets/toasts
import ../rules/party { Party }
import ../rules/results { Announcement }
import ./wording { amount_in, hours, worker_name }

pub view Keepsakes(party: Party, plan: Announcement) {
  <div class="buttons">
    <button on.click={copy_out(as_message(party, plan))}>
      <Icon name={icons.clipboard}/>"Copy for the family chat"
    </button>
    <button on.click={Window.print()}><Icon name={icons.printer}/>"Print"</button>
  </div>
}

action copy_out(message: Text) {
  skip if running

  if await Clipboard.write(message) {
    toasts.show("Copied. It has only what’s on this screen.", kind: :success)
  } else {
    toasts.show("This browser wouldn’t copy it.", kind: :error)
  }
}

fn as_message(party: Party, plan: Announcement) -> Text {
  option = plan.option
  var lines: List<Text> = [
    "Fifty years of {party.parents}: {option.idea.name}",
    "{locale.date(option.date, :full)} · {option.idea.place}",
    "",
  ]
  for duty in option.roster {
    lines.push(
      "{duty.task.job.label} ({hours(duty.task.hours)}): {worker_name(party, duty.worker)}"
    )
  }

  lines.push("To share: {amount_in(party.currency, option.cost())}")
  for seat, share in plan.shares else [] {
    lines.push("{party.siblings[seat]}: {amount_in(party.currency, share)}")
  }

  lines.join("\n")
}

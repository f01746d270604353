// The shared screen while the family settles the real bills.
import icons { Icon }
import ../rules/gathering { Ledger, Standing }
import ../rules/party { Party }
import ../rules/results { Announcement }
import ../session
import ./bill_list { Bills }
import ./frame { Title }
import ./table { Housekeeping }

pub view SettleUp(party: Party, plan: Announcement, ledger: Ledger) {
  <main class="screen">
    <Title eyebrow="Settling up · {plan.option.idea.name}" heading={headline(ledger.standing)}>
      {advice(ledger.standing)}
    </Title>
    <div class="receipt">
      <Bills party={party} ledger={ledger} planned_cost={plan.option.cost()} can_change={true}/>
    </div>
    <div class="buttons">
      <button class="ghost" on.click={session.show_plan()}>
        <Icon name={icons.arrow_left}/>"Back to the plan"
      </button>
    </div>
    <Housekeeping can_reopen={true}/>
  </main>
}

fn headline(standing: Standing) -> Str {
  match standing {
    :no_bills => "What did it really cost?"
    :needs_payer => "A bill needs another payer"
    else => "Take your turns to settle up"
  }
}

fn advice(standing: Standing) -> Str {
  match standing {
    :no_bills => "Add the bills together. Their total replaces the planned price and any hired help."
    :needs_payer => "Whoever paid it has left the family. No turn opens until it has another."
    else => "Once the bills are all in, each of you checks three figures in private, in any order."
  }
}

// The shared screen while the family settles the real bills.
import icons { Icon }
import ../rules/gathering { Ledger, Standing }
import ../rules/party { Party }
import ../rules/results { Announcement }
import ../session/changes
import ../session/outcome
import ./announcement { Summary }
import ./bill_list { Bills, may_unseal }
import ./envelopes { Envelopes }
import ./frame { Title }
import ./housekeeping { Housekeeping }
import ./keepsakes { Keepsakes }

pub view SettleUp(party: Party, plan: Announcement, ledger: Ledger) {
  <main class="screen">
    <div class="on-screen">
      <Title eyebrow="Settling up · {plan.option.idea.name}" heading={headline(ledger.standing)}>
        {advice(ledger.standing)}
      </Title>
      <Turns names={party.siblings} standing={ledger.standing}/>
    </div>
    <div class="on-paper"><Summary party={party} plan={plan}/></div>
    <div class="receipt">
      <Bills party={party} ledger={ledger} planned_cost={plan.option.cost()} can_change={true}/>
    </div>
    <Keepsakes party={party} plan={plan} ledger={ledger}/>
    <div class="buttons">
      <button class="ghost" on.click={outcome.show_plan()}>
        <Icon name={icons.arrow_left}/>"Back to the plan"
      </button>
      if ledger.standing is :paying(_, _) {
        <button class="ghost" on.click={go_round_again(ledger)}>
          <Icon name={icons.refresh_cw}/>"Go round again"
        </button>
      }
    </div>
    <Housekeeping can_reopen={true}/>
  </main>
}

action go_round_again(seen: Ledger) {
  skip if running

  if await may_unseal(seen) { changes.save(:go_round_again(seen)) }
}

view Turns(names: [Text], standing: Standing) {
  match standing {
    :sealing(have_sealed, _) => <Envelopes names={names} are_done={have_sealed}/>
    :paying(are_done, _) => <Envelopes
      names={names}
      are_done={are_done}
      when_done="Done"
      when_waiting="Open yours"
      tallied_as="done"
    />
    :no_bills | :needs_payer => ""
  }
}

fn headline(standing: Standing) -> Str {
  match standing {
    :no_bills => "What did it really cost?"
    :needs_payer => "A bill needs another payer"
    :sealing(_, false) => "Take your turns to settle up"
    :sealing(_, true) => "The limits can’t cover the bills"
    :paying(are_done, _) if are_done.all(it => it) => "The party is paid for"
    :paying(_, _) => "The final shares are ready"
  }
}

fn advice(standing: Standing) -> Str {
  match standing {
    :no_bills =>
      "Add the bills together. Their total replaces the planned price and any hired help."
    :needs_payer => "Whoever paid it has left the family. No turn opens until it has another."
    :sealing(_, false) =>
      "Once the bills are all in, each of you checks three figures in private, in any order."
    :sealing(_, true) =>
      "It’s nobody’s fault. Every turn was unsealed, with its figures kept, for you to take again."
    :paying(are_done, _) if are_done.all(it => it) =>
      "Everybody has paid just their share. If a late bill turns up, add it below."
    :paying(_, _) => "Each of you opens your envelope, does what it says, and presses “Done”, even with nothing to move."
  }
}

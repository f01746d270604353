import widgets/dialog
import widgets/toasts
import ./rules/gathering { KittyTurn, Turn }
import ./session/asking
import ./session/family
import ./session/outcome
import ./session/screen { Guest, Private }
import ./views/announcement { PlanScreen }
import ./views/curtain { Curtain }
import ./views/example_bar { ExampleBar }
import ./views/figures { FiguresTurn }
import ./views/final_letter { FinalLetter }
import ./views/frame { SharedFrame }
import ./views/handover { Handover }
import ./views/interview { Interview }
import ./views/letter { Letter }
import ./views/no_plan { NoPlan }
import ./views/request { Request }
import ./views/rounds { ChoosingWords, FirstRound, SecondRound }
import ./views/settle_up { SettleUp }
import ./views/setup { Setup }
import ./views/unsaved { NoQuotes }
import ./views/welcome { Welcome }
import ./views/word_choice { WordChoice }

// The answers stay on this device.
claim never uses network

// No question can outlast the screen that it was asked on.
claim never uses dialog.confirm except [asking.ask]

view Page() {
  match screen.current {
    :shared | :bill(_) => <SharedFrame><SharedScreen/></SharedFrame>
    :setup => <SharedFrame><Setup/></SharedFrame>
    :private(shown) => <PrivateScreen shown={shown}/>
  }
  <dialog.ConfirmDialog/>
  <toasts.ToastList/>
  <NoQuotes/>
}

// Whatever this draws is made from the party, the board, the ledger and the names of those with new
// words, which hold no private answer.
view SharedScreen() {
  if family.party is some(party) and family.board is some(board) and family.ledger is some(ledger) {
    if family.is_example { <ExampleBar/> }
    match board {
      :choosing_words(have_words) => <ChoosingWords party={party} have_words={have_words}/>
      :first_round(have_answered) => <FirstRound party={party} have_answered={have_answered}/>
      :second_round(have_replied) => <SecondRound party={party} have_replied={have_replied}/>
      :decided(_) | :no_plan(_) if outcome.is_curtain_down => <Curtain party={party}/>
      :decided(plan) if outcome.is_settling => <SettleUp party={party} plan={plan} ledger={ledger}/>
      :decided(plan) => <PlanScreen party={party} plan={plan} ledger={ledger}/>
      :no_plan(has_a_date) => <NoPlan has_a_date={has_a_date}/>
    }
  } else {
    <Welcome/>
  }
}

view PrivateScreen(shown: Private) {
  match shown {
    :handover(seat, name) => <Handover seat={seat} name={name}/>
    :word_choice(seat, name) => <WordChoice seat={seat} name={name}/>
    :turn(guest, turn) => <TurnScreen guest={guest} turn={turn}/>
    :kitty_turn(guest, turn) => <KittyTurnScreen guest={guest} turn={turn}/>
  }
}

view TurnScreen(guest: Guest, turn: Turn) {
  party = family.party else return

  match turn {
    :interview(earlier) => <Interview party={party} guest={guest} earlier={earlier}/>
    :request(asked) => <Request guest={guest} asked={asked}/>
    :envelope(envelope) => <Letter name={guest.name} envelope={envelope}/>
  }
}

view KittyTurnScreen(guest: Guest, turn: KittyTurn) {
  party = family.party else return
  ledger = family.ledger else return
  some(:decided(plan)) = family.board else return

  match turn {
    :form(form) => <FiguresTurn
      party={party}
      ledger={ledger}
      planned_cost={plan.option.cost()}
      guest={guest}
      form={form}
    />
    :statement(statement) => <FinalLetter guest={guest} statement={statement}/>
  }
}

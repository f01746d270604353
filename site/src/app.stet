import widgets/dialog
import widgets/toasts
import ./rules/gathering { KittyTurn, Turn }
import ./session { Guest }
import ./views/announcement { PlanScreen }
import ./views/example_bar { ExampleBar }
import ./views/figures { FiguresTurn }
import ./views/final_letter { FinalLetter }
import ./views/frame { SharedFrame }
import ./views/handover { Handover }
import ./views/interview { Interview }
import ./views/letter { Letter }
import ./views/no_plan { NoPlan }
import ./views/request { Request }
import ./views/settle_up { SettleUp }
import ./views/setup { Setup }
import ./views/table { ChoosingWords, Curtain, FirstRound, SecondRound }
import ./views/unsaved { NoQuotes }
import ./views/welcome { Welcome }
import ./views/word_choice { WordChoice }

// The answers stay on this device.
claim never uses network

// No question can outlast the screen that it was asked on.
claim never uses dialog.confirm except [session.ask]

view Page() {
  match session.screen {
    :shared | :bill(_) => <SharedFrame><SharedScreen/></SharedFrame>
    :setup => <SharedFrame><Setup/></SharedFrame>
    :handover(seat, name) => <Handover seat={seat} name={name}/>
    :word_choice(seat, name) => <WordChoice seat={seat} name={name}/>
    :private(guest, turn) => <PrivateScreen guest={guest} turn={turn}/>
    :kitty(guest, turn) => <KittyScreen guest={guest} turn={turn}/>
  }
  <dialog.ConfirmDialog/>
  <toasts.ToastList/>
  <NoQuotes/>
}

// Whatever this draws is made from the party, the board, the ledger and the names of those with new
// words, which hold no private answer.
view SharedScreen() {
  if session.party is some(party)
      and session.board is some(board)
      and session.ledger is some(ledger) {
    if session.is_example { <ExampleBar/> }
    match board {
      :choosing_words(have_words) => <ChoosingWords party={party} have_words={have_words}/>
      :first_round(have_answered) => <FirstRound party={party} have_answered={have_answered}/>
      :second_round(have_replied) => <SecondRound party={party} have_replied={have_replied}/>
      :decided(_) | :no_plan(_) if session.is_curtain_down => <Curtain party={party}/>
      :decided(plan) if session.is_settling => <SettleUp party={party} plan={plan} ledger={ledger}/>
      :decided(plan) => <PlanScreen party={party} plan={plan} ledger={ledger}/>
      :no_plan(has_a_date) => <NoPlan has_a_date={has_a_date}/>
    }
  } else {
    <Welcome/>
  }
}

view PrivateScreen(guest: Guest, turn: Turn) {
  party = session.party else return

  match turn {
    :interview(earlier) => <Interview party={party} guest={guest} earlier={earlier}/>
    :request(asked) => <Request guest={guest} asked={asked}/>
    :envelope(envelope) => <Letter name={guest.name} envelope={envelope}/>
  }
}

view KittyScreen(guest: Guest, turn: KittyTurn) {
  party = session.party else return
  ledger = session.ledger else return
  some(:decided(plan)) = session.board else return

  match turn {
    :form(form) => <FiguresTurn
      party={party}
      ledger={ledger}
      planned_cost={plan.option.cost()}
      guest={guest}
      form={form}
    />
    :statement(statement) => <FinalLetter guest={guest} statement={statement}/>
  }
}

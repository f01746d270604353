import widgets/dialog
import ./rules/gathering { Turn }
import ./session { Guest }
import ./views/frame { SharedFrame }
import ./views/handover { Handover }
import ./views/interview { Interview }
import ./views/setup { Setup }
import ./views/table { FirstRound }
import ./views/welcome { Welcome }

view Page() {
  match session.screen {
    :shared => <SharedFrame><SharedScreen/></SharedFrame>
    :setup => <SharedFrame><Setup/></SharedFrame>
    :handover(seat, name) => <Handover seat={seat} name={name}/>
    :private(guest, turn) => <PrivateScreen guest={guest} turn={turn}/>
  }
  <dialog.ConfirmDialog/>
}

view SharedScreen() {
  if session.party is some(party) and session.board is some(:first_round(have_answered)) {
    <FirstRound party={party} have_answered={have_answered}/>
  } else {
    <Welcome/>
  }
}

view PrivateScreen(guest: Guest, turn: Turn) {
  party = session.party else return

  if turn is :interview(earlier) {
    <Interview party={party} guest={guest} earlier={earlier}/>
  }
}

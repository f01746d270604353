import widgets/dialog
import ./session
import ./views/frame { SharedFrame }
import ./views/setup { Setup }
import ./views/table { FirstRound }
import ./views/welcome { Welcome }

view Page() {
  match session.screen {
    :shared => <SharedFrame><SharedScreen/></SharedFrame>
    :setup => <SharedFrame><Setup/></SharedFrame>
  }
  <dialog.ConfirmDialog/>
}

view SharedScreen() {
  if session.party is some(party) and session.board is some(:first_round(have_answered)) {
    <FirstRound party={party} have_answered={have_answered}/>
  } else {
    <Welcome/>
  }
}

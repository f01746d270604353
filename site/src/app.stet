import ./views/frame { SharedFrame }
import ./views/welcome { Welcome }

view Page() {
  <SharedFrame><Welcome/></SharedFrame>
}

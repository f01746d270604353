// The shares of a total, or word that they have to stay in the envelopes.
import icons { Icon }
import ./wording { money }

pub view Shares(names: [Text], shares: List<Int>?, total: Int, noun: Str) {
  if shares is some(shown) {
    <ul class="shares lines bare" aria-label="The {noun}">
      for seat, share in shown key seat {
        <li><span>{names[seat]}</span><span>{money(share)}</span></li>
      }
    </ul>
  } else {
    <p class="sealed">
      <Icon name={icons.lock}/>
      "The {noun} are in your envelopes. Together they come to exactly {money(total)}."
    </p>
  }
}

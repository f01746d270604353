// A question that's answered by picking one of a few words.
import page
import ../rules/answers { Stance }

pub view Choice(
  label: Str,
  detail: Str = "",
  options: [(Stance, Str)],
  chosen: Stance?,
  on.choose: Stance,
  children: view(),
) {
  var group = page.uuid()

  <li class="question" class.open={chosen is none}>
    <span class="medallion">children()</span>
    <div class="words">
      <strong>{label}</strong> if not detail.is_empty() { <small>{detail}</small> }
    </div>
    <div class="options" role="radiogroup" aria-label={label}>
      for (stance, words) in options key stance.name {
        <label>
          <input
            type="radio"
            name="choice-{@group}"
            checked={chosen == stance}
            on.change={on.choose(stance)}
          />
          {words}
        </label>
      }
    </div>
  </li>
}

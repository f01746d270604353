// Yes-or-no questions about the family as it stands.
import widgets/dialog
import ./family
import ./screen

// If the screen is taken away, the question goes with it, as a no. A yes doesn't count either if
// this tab has missed any change.
pub fn ask(
  question: Str,
  detail: Str,
  accept: Str,
  decline: Str? = none,
  is_destructive: Bool = false,
) -> Bool {
  (earlier, shown) = (screen.interruptions, copy family.saved.value)
  is_accepted = await race(
    () => await dialog.confirm(
      question,
      detail: detail,
      accept: accept,
      decline: decline,
      is_destructive: is_destructive,
    ),
    () => {
      await until screen.interruptions != earlier
      false
    },
  )

  if not is_accepted { return false }
  family.saved.read_again()
  if family.saved.value != shown { family.say_out_of_date() }
  family.saved.value == shown
}

// Keeps a slip of the hand from throwing away what's been entered in a form.
import router
import widgets/dialog

const question = "Leave without saving?"

// While this is drawn, the browser asks before it reloads, closes or leaves the page.
pub view UnsavedWork() {
  task hold { await router.ask_before_leaving(question) }
}

// For the page's own ways out of a form.
pub fn may_leave(is_touched: Bool) -> Bool {
  if not is_touched { return true }
  detail = "What you’ve entered here will be lost."
  await dialog.confirm(question, detail: detail, accept: "Discard and leave", decline: "Stay")
}

// Keeps a slip of the hand from throwing away what's been entered in a form.
import notices
import router
import ../session/asking { ask }

const question = "Leave without saving?"

// While this is drawn, the browser asks before it reloads, closes or leaves the page.
pub view UnsavedWork() {
  task hold { await router.ask_before_leaving(question) }
}

// For the page's own ways out of a form.
pub fn may_leave(is_touched: Bool) -> Bool {
  if not is_touched { return true }
  detail = "What you’ve entered here will be lost."
  await ask(question, detail, accept: "Discard and leave", decline: "Stay")
}

// When a field goes with text that isn't a number, such as "2012.50", Stet quotes it in a notice.
// That would follow a private figure onto the shared screen.
pub view NoQuotes() {
  task dismiss {
    restart on notices.all

    for notice in copy notices.all {
      if not notice.quote.is_empty() { notice.choose(:dismiss) }
    }
  }
}

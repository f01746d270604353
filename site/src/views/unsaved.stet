// Keeps a slip of the hand from throwing away what's been entered in a form.
import notices
import router
import ../session/asking { ask }

const question = "Leave without saving?"

// Every form has one of these, and calls its `leave` for its own way out. While the form is
// touched, that asks first, and so does the browser before it reloads, closes or leaves the page.
pub helper form_exit(is_touched: Bool, on.leave) {
  task ask_in_the_browser {
    run while is_touched

    await router.ask_before_leaving(question)
  }

  pub action leave() {
    skip if running

    detail = "What you’ve entered here will be lost."
    if not is_touched or await ask(question, detail, accept: "Discard and leave", decline: "Stay") {
      await on.leave()
    }
  }
}

// When a field goes with text that isn't a number, such as "2012.50", Stet quotes it in a notice.
// That would follow a private figure onto the shared screen.
pub view NoQuotes() {
  task dismiss {
    restart on notices.all

    for notice in copy notices.all {
      if not notice.quote.is_empty() { notice.choose(:dismiss) }
    }
  }
}

// The browser's storage may be full, or hold something that can't be read.
import test_tabs
import ../steps {
  Script, choose_words, forget_word, heading, interview, kept_budget, open_saved, start,
}

with test_tabs

const first_heading = "A party we can all afford"

test "the interviews go on when the browser can't save them" {
  tab = start()
  tab.set_storage_full(true)
  interview(tab, "Ann", Script { budget: 300 })
  interview(tab, "Ben", Script { budget: 300 })
  expect tab.is_visible("2 of 4 sealed")
}

test "a question is still acted on when the browser hasn't saved what came before it" {
  tab = start()
  tab.set_storage_full(true)
  interview(tab, "Ann", Script { budget: 437 })
  forget_word(tab, "Ben")
  choose_words(tab, ["Ben"])
  expect kept_budget(tab, "Ann") == "437"
}

test "erasing removes the answers even when the browser can't save" {
  tab = start()
  interview(tab, "Ann", Script { budget: 437 })
  expect (tab.stored(:local, "party") else "").contains("437")
  tab.set_storage_full(true)
  tab.click("Erase everything")
  tab.click("Erase")
  expect heading(tab) == first_heading and tab.stored_keys(:local) == []
}

test "damaged data leads to a fresh start, and erasing removes that too" {
  tab = open_saved(`{"gathering":{"budget":437`)
  expect heading(tab) == first_heading
  tab.click("Try an example family")
  expect tab.stored(:local, "party.unread") is not none
  tab.click("Erase everything")
  tab.click("Erase")
  expect tab.stored(:local, "party.unread") is none
}

// Things that a family does with the page, for the page tests to share.
import test_tabs { BrowserTab, css, open_tab }

pub fn heading(tab: BrowserTab) -> Text { tab.texts(css("h1")).join("|") }

pub fn problem(tab: BrowserTab) -> Text { tab.texts(css(".problem")).join("|") }

// Fills in the setup, which then has the Saturdays from June 4 to June 25, 2044.
pub fn fill_setup(names: [Str] = ["Ann", "Ben", "Cy", "Di"]) -> BrowserTab {
  tab = open_tab("/")
  tab.click("Plan ours")
  tab.type("The anniversary", "2044-06-14")
  tab.type("Whose anniversary is it?", "Rose and Walter")
  for i, name in names { tab.type("Sibling {i + 1}", name) }
  tab
}

pub fn start(names: [Str] = ["Ann", "Ben", "Cy", "Di"]) -> BrowserTab {
  tab = fill_setup(names: names)
  tab.click("Start passing it around")
  tab
}

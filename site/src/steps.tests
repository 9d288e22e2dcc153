// Steps that the page tests share.
import test_tabs { BrowserTab, css, open_tab }

pub fn fill_in(people: Str) -> BrowserTab {
  tab = open_tab("/")
  tab.paste("People", people)
  tab
}

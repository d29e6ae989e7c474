// Opens the page for the tests that don't need to watch the drawings glide.
import test_tabs { BrowserTab, open_blank_tab }

pub fn open_page() -> BrowserTab {
  tab = open_blank_tab()
  tab.set_reduced_motion(true)
  tab.visit("/")
  tab
}

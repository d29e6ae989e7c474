// Opens the page for the tests that don't need to watch the drawings glide.
import test_tabs { BrowserTab, css, open_blank_tab, role, wait }

pub fn open_page() -> BrowserTab {
  tab = open_blank_tab()
  tab.set_reduced_motion(true)
  tab.visit("/")
  tab
}

// Enters two molecules as SMILES, and compares them.
pub fn open_pair(catalog: Str, register: Str) -> BrowserTab {
  tab = open_page()
  tab.click(role(:tab, "Sketch"))
  for (side, text) in [("catalog", catalog), ("register", register)] {
    tab.click("SMILES for the {side}")
    tab.paste(css("dialog input"), text)
    tab.click("Draw it")
  }

  tab.click(role(:tab, "Compare"))
  tab
}

// Pastes the whole catalog or the whole register.
pub fn paste_list(tab: BrowserTab, side: Str, text: Str) {
  tab.click("Paste the {side}")
  tab.paste(css("dialog textarea"), text)
  tab.click("Bring it in")
  wait(1s)
}

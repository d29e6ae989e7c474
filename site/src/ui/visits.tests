// Steps that the page's tests share.
import test_tabs { BrowserTab, TestFile, becomes_true, css, open_blank_tab, role, wait }

// For the tests that don't need to watch the drawings glide.
pub fn open_page() -> BrowserTab {
  tab = open_blank_tab()
  tab.set_reduced_motion(true)
  tab.visit("/")
  tab
}

// Enters two molecules as SMILES, and compares them.
pub fn open_pair(catalog: Str, register: Str) -> BrowserTab {
  tab = open_page()
  enter_smiles(tab, "catalog", catalog)
  enter_smiles(tab, "register", register)
  tab.click(role(:tab, "Compare"))
  tab
}

pub fn enter_smiles(tab: BrowserTab, side: Str, text: Str) {
  tab.click(role(:tab, "Sketch"))
  tab.click("SMILES for the {side}")
  tab.paste(css("dialog input"), text)
  tab.click("Draw it")
}

// Pastes the whole catalog or the whole register.
pub fn paste_list(tab: BrowserTab, side: Str, text: Str) {
  tab.click("Paste the {side}")
  tab.paste(css("dialog textarea"), text)
  tab.click("Bring it in")
  wait(1s)
}

pub fn download_records(tab: BrowserTab) -> TestFile { download(tab, "Download all as CSV") }

pub fn download_table(tab: BrowserTab) -> TestFile { download(tab, "Download the whole table") }

fn download(tab: BrowserTab, button: Str) -> TestFile {
  earlier = tab.downloads().size
  tab.click(button)
  expect becomes_true(5s, () => tab.downloads().size == earlier + 1)
  tab.downloads()[earlier]
}

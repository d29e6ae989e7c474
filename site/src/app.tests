import test_tabs { css, open_tab }

with test_tabs

test "an example is drawn with its bonds and its lettering, and is there after a reload" {
  tab = open_tab("/")
  tab.click("Replaced atoms")
  tab.reload()

  // Indigo has 23 bonds, of which nine are double.
  expect tab.count(css("#left .bonds line")) == 32
  expect tab.count(css("#left .nitrogen")) == 2 and tab.count(css("#left .sulfur")) == 0
  expect tab.count(css("#right .nitrogen")) == 0 and tab.count(css("#right .sulfur")) == 2
}

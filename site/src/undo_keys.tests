import test_tabs { BrowserTab, css, open_tab }
import ./pages { block_names, duration, enter, row }

with test_tabs

// Only Chromium has a history of typing, and a test moves there once it asks where something is.
fn open_ladders() -> BrowserTab {
  tab = open_tab("/?card=1")
  tab.resize(1600, 1000)
  expect tab.bounding_box(css("main")).x > 10.0
  tab
}

fn click_at(tab: BrowserTab, target: Str, x: F64, y: F64) {
  tab.point_at(target, x, y)
  tab.pointer_down()
  tab.pointer_up()
}

fn click_margin(tab: BrowserTab) { click_at(tab, css("html"), 5.0, 300.0) }

fn click_top_bar(tab: BrowserTab) { click_at(tab, css(".top-bar"), 700.0, 20.0) }

fn open_with_20_reps() -> BrowserTab {
  tab = open_ladders()
  tab.click(row("Goblet squat"))
  enter(tab, "Reps", "20")
  expect duration(tab) == "34:40"
  tab
}

test "Ctrl+Z takes back the last edit after a click in the margin or the top bar" {
  set_time_limit(2m)
  tab = open_with_20_reps()
  tab.click("Left, then right")
  expect duration(tab) == "40:36"
  if each(true, false) { click_margin(tab) } else { click_top_bar(tab) }
  tab.press("ctrl+z")
  tab.click(row("Plank"))
  expect duration(tab) == "34:40"
  tab.reload()
  tab.click(row("Goblet squat"))
  expect duration(tab) == "34:40"
  expect tab.value("Reps") == "20" and not tab.is_checked("Left, then right")
}

test "Ctrl+Z in Sets leaves Reps alone" {
  set_time_limit(2m)
  tab = open_with_20_reps()
  tab.click("Left, then right")
  tab.click("Sets")
  tab.press("ctrl+z")
  expect tab.value("Reps") == "20" and duration(tab) == "40:36"
}

test "Ctrl+Z in the Shorten dialog leaves nothing unsaved behind it" {
  set_time_limit(2m)
  tab = open_with_20_reps()
  tab.click("Shorten")
  tab.press("ctrl+z")
  tab.click("Cancel")
  expect duration(tab) == "34:40"
  tab.click("Catalog")
  expect tab.address() == "/" and tab.browser_messages().is_empty()
}

test "a deletion is undone and redone after clicks in the margin" {
  set_time_limit(2m)
  tab = open_ladders()
  tab.click(row("Plank"))
  tab.click("Delete block")
  expect duration(tab) == "29:52"
  click_margin(tab)
  tab.press("ctrl+z")
  expect duration(tab) == "31:52" and block_names(tab).last() == "Plank"
  click_margin(tab)
  tab.press("ctrl+shift+z")
  expect duration(tab) == "29:52"
}

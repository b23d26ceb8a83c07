import test_tabs { BrowserTab, css }
import ./pages {
  block_names, duration, enter, open_ladders, open_workout, press_at, row, small_workout,
}

with test_tabs

fn click_margin(tab: BrowserTab) { press_at(tab, :mouse, css("html"), 5.0, 300.0) }

fn click_top_bar(tab: BrowserTab) { press_at(tab, :mouse, css(".top-bar"), 700.0, 20.0) }

fn open_with_20_reps() -> BrowserTab {
  tab = open_ladders()
  tab.click(row("Goblet squat"))
  enter(tab, "Reps", "20")
  expect duration(tab) == "34:40"
  tab
}

test "Undo's keys work after a click on something that isn't a control" {
  tab = open_workout(small_workout())
  enter(tab, "Rest after a set", "0")
  expect duration(tab) == "6:52"
  tab.click(css("h1"))
  tab.press("ctrl+z")
  expect duration(tab) == "8:02" and tab.value("Rest after a set") == "10"
}

test "Ctrl+Z takes back the last edit after a click in the margin or the top bar" {
  set_time_limit(2m)
  tab = open_with_20_reps()
  tab.click("Left, then right")
  expect duration(tab) == "40:36"
  if each(true, false) { click_margin(tab) } else { click_top_bar(tab) }
  tab.press("ctrl+z")
  tab.click(row("Plank"))
  expect duration(tab) == "34:40"
  tab.reload()
  tab.click(row("Goblet squat"))
  expect duration(tab) == "34:40"
  expect tab.value("Reps") == "20" and not tab.is_checked("Left, then right")
}

test "Ctrl+Z in Sets leaves Reps alone" {
  set_time_limit(2m)
  tab = open_with_20_reps()
  tab.click("Left, then right")
  tab.click("Sets")
  tab.press("ctrl+z")
  expect tab.value("Reps") == "20" and duration(tab) == "40:36"
}

test "Ctrl+Z in the Shorten dialog leaves nothing unsaved behind it" {
  set_time_limit(2m)
  tab = open_with_20_reps()
  tab.click("Shorten")
  tab.press("ctrl+z")
  tab.click("Cancel")
  expect duration(tab) == "34:40"
  tab.click("Catalog")
  expect tab.address() == "/" and tab.browser_messages().is_empty()
}

test "a deletion is undone and redone after clicks in the margin" {
  set_time_limit(2m)
  tab = open_ladders()
  tab.click(row("Plank"))
  tab.click("Delete block")
  expect duration(tab) == "29:52"
  click_margin(tab)
  tab.press("ctrl+z")
  expect duration(tab) == "31:52" and block_names(tab).last() == "Plank"
  click_margin(tab)
  tab.press("ctrl+shift+z")
  expect duration(tab) == "29:52"
}

fn saved(tab: BrowserTab) -> Text { tab.stored(:local, "catalog") else "" }

// Edits by typing and by pressing, and returns what was saved after each.
fn make_edits(tab: BrowserTab) -> List<Text> {
  var versions = List<Text>()
  tab.click(row("Goblet squat"))
  for (field, text) in [("Name", "Squat"), ("Reps", "20"), ("Rest after a set", "5")] {
    enter(tab, field, text)
    versions.push(saved(tab))
  }

  tab.click("Left, then right")
  versions + [saved(tab)]
}

const fields = ["Name", "Sets", "Reps", "Time for a rep", "Rest after a set", "Add an exercise"]

fn entries(tab: BrowserTab) -> List<Text> { fields.map(field => tab.value(field)) }

type Spot = margin | top_bar | link | title | button | menu | row | dial | switch | select | table

fn go_to(tab: BrowserTab, spot: Spot) {
  match spot {
    :margin => click_margin(tab)
    :top_bar => click_top_bar(tab)
    :link => tab.focus("Catalog")
    :title => tab.click(css("h1"))
    :button => tab.focus("Shorten")
    :menu => tab.click("More")
    :row => tab.click(row("Squat"))
    :dial => tab.click(css(".overview svg"))
    :switch => tab.focus("Timed, not counted")
    :select => tab.focus("Priority")
    :table => tab.click(css("[data-field=start]", text: "0:00"))
  }
}

test "outside a text field, the keys go through just the versions that she made" {
  set_time_limit(4m)
  tab = open_ladders()
  versions = make_edits(tab)
  for spot in Spot.all {
    go_to(tab, spot)
    for (keys, version) in [
      ("ctrl+z", 2), ("ctrl+z", 1), ("ctrl+shift+z", 2), ("ctrl+shift+z", 3),
    ] {
      tab.press(keys)
      expect (spot, saved(tab) == versions[version]) == (spot, true)
    }

    // There's nothing to redo, and the browser mustn't step in.
    tab.press("ctrl+shift+z")
    expect entries(tab) == ["Squat", "1", "20", "", "5", ""]
    tab.press("escape")
  }
}

fn press_both_keys(tab: BrowserTab, is_untouched: fn() -> Bool) {
  for keys in ["ctrl+z", "ctrl+shift+z"] {
    for _ in 0..3 {
      tab.press(keys)
      expect is_untouched()
    }
  }
}

test "in a text field, the keys change no other" {
  set_time_limit(4m)
  tab = open_ladders()
  versions = make_edits(tab)
  for field in fields {
    others = fields.filter(other => other != field)
    before = others.map(other => tab.value(other))
    tab.click(field)
    press_both_keys(tab, () => others.map(other => tab.value(other)) == before)
    expect tab.is_focused(field)
  }

  expect saved(tab) == versions[3]
}

test "in a dialog or the timer, the keys change nothing behind it" {
  set_time_limit(4m)
  tab = open_ladders()
  versions = make_edits(tab)
  before = entries(tab)
  for (button, control) in [
    ("Shorten", "Minutes"), ("Shorten", "Session length"), ("Shorten", "Cancel"),
    ("Start timer", "Go"),
  ] {
    tab.click(button)
    tab.focus(control)
    press_both_keys(tab, () => saved(tab) == versions[3])
    tab.press("escape")
    expect entries(tab) == before
  }

  tab.reload()
  expect tab.browser_messages().is_empty()
}

test "in a text field, the keys take back and bring back its own typing" {
  set_time_limit(2m)
  tab = open_with_20_reps()
  tab.type("Sets", "3")
  if each(false, true) { tab.press("enter") }
  for (keys, sets) in [("ctrl+z", "1"), ("ctrl+z", "1"), ("ctrl+shift+z", "3")] {
    tab.press(keys)
    expect tab.value("Sets") == sets and tab.value("Reps") == "20"
  }
}

test "once the page has rewritten a field, the keys put no text in it that she didn't type" {
  set_time_limit(2m)
  tab = open_ladders()
  tab.click(row("Goblet squat"))
  field = "Rest after a set"
  enter(tab, field, "05")
  if each(false, true) {
    tab.click("Undo")
    tab.click(field)
  }

  press_both_keys(tab, () => tab.value(field) is "" | "5" | "05")
}

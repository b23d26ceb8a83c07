import test_tabs { BrowserTab, css, open_tab }
import ./cases
import ./pages { block_names, duration, enter, open_workout, small_workout }

with test_tabs

fn titles(tab: BrowserTab) -> List<Text> { tab.texts(css(".workout-card h2")) }

fn choose(tab: BrowserTab, item: Str) {
  tab.click("More")
  tab.click(item)
}

test "a new workout opens with a warm-up, and joins the catalog" {
  tab = open_tab("/")
  tab.click("New workout")
  expect block_names(tab) == ["Warm-up", "Jumping jacks", "Hip opener", "Main circuit"]
  enter(tab, "Name", "Tuesday")
  tab.click("Catalog")
  expect titles(tab)[4..] == ["Tuesday"]
}

test "a duplicate is edited apart from its original" {
  tab = open_workout(small_workout())
  choose(tab, "Duplicate workout")
  enter(tab, "Time for a rep", "2")
  tab.click("Catalog")
  expect titles(tab) == ["Leg day", "Leg day (copy)"]
  expect tab.texts(css(".hub strong")) == ["8:02", "7:08"]
}

test "a deleted workout can be brought back" {
  tab = open_workout(small_workout())
  choose(tab, "Delete workout")
  expect tab.is_visible("The catalog is empty. Start a new workout, or open a file.")
  tab.click("Undo")
  tab.click("Leg day")
  expect duration(tab) == "8:02"
}

test "a downloaded workout opens in another browser, and other files are refused" {
  tab = open_workout(small_workout())
  choose(tab, "Download")
  [file] = tab.downloads() else panic("one file should have been downloaded")
  expect file.name == "Leg day.json"

  other = open_tab("/", browser: "phone")
  bad_files = [
    ("notes.json", "\{}"),
    ("deep.json", `{"id":1,"root":` + `{"children":[`.repeat(20_000)),
  ]
  for (name, text) in bad_files {
    other.add_file(name, "application/json", text.bytes)
    other.type(css("input[type=file]"), name)
    expect other.is_visible("{name} isn't a workout that this page can read.")
  }

  other.add_file(file.name, "application/json", file.body)
  other.type(css("input[type=file]"), file.name)
  expect titles(other)[4..] == ["Leg day"]
  other.click("Leg day")
  expect duration(other) == "8:02"
}

test "an interval is kept in a duplicate and in a file" {
  tab = open_workout(cases.swings_then_plank())
  choose(tab, "Duplicate workout")
  choose(tab, "Download")
  [file] = tab.downloads() else panic("one file should have been downloaded")
  tab.click("Catalog")
  tab.add_file(file.name, "application/json", file.body)
  tab.type(css("input[type=file]"), file.name)
  expect tab.texts(css(".hub strong")) == ["11:00", "11:00", "11:00"]
  expect tab.texts(css(".interval")) == ["every 1:00", "every 1:00", "every 1:00"]
}

test "switching sides is kept in a duplicate and in a file" {
  tab = open_workout(cases.snatches_then_plank())
  choose(tab, "Duplicate workout")
  choose(tab, "Download")
  [file] = tab.downloads() else panic("one file should have been downloaded")
  tab.click("Catalog")
  tab.add_file(file.name, "application/json", file.body)
  tab.type(css("input[type=file]"), file.name)
  expect tab.texts(css(".switching")) == ["switching sides", "switching sides", "switching sides"]
}

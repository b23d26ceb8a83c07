import test_tabs { BrowserTab, css, open_tab }
import ./cases
import ./pages { block_names, choose_from_more, duration, enter, open_workout, small_workout }

with test_tabs

fn titles(tab: BrowserTab) -> List<Text> { tab.texts(css(".workout-card h2")) }

// Downloads the open workout, and returns the file's name and what's in it.
fn download_from(tab: BrowserTab) -> (Text, List<u8>) {
  choose_from_more(tab, "Download")
  [file] = tab.downloads() else panic("one file should have been downloaded")
  (file.name, file.body)
}

fn open_in(tab: BrowserTab, name: Str, body: [u8]) {
  tab.add_file(name, "application/json", body)
  tab.type(css("input[type=file]"), name)
}

test "a new workout opens with a warm-up, and joins the catalog" {
  tab = open_tab("/")
  tab.click("New workout")
  expect block_names(tab) == ["Warm-up", "Jumping jacks", "Hip opener", "Main circuit"]
  enter(tab, "Name", "Tuesday")
  tab.click("Catalog")
  expect titles(tab)[4..] == ["Tuesday"]
}

test "a duplicate is edited apart from its original" {
  tab = open_workout(small_workout())
  choose_from_more(tab, "Duplicate workout")
  enter(tab, "Time for a rep", "2")
  tab.click("Catalog")
  expect titles(tab) == ["Leg day", "Leg day (copy)"]
  expect tab.texts(css(".hub strong")) == ["8:02", "7:08"]
}

test "a deleted workout can be brought back" {
  tab = open_workout(small_workout())
  choose_from_more(tab, "Delete workout")
  expect tab.is_visible("The catalog is empty. Start a new workout, or open a file.")
  tab.click("Undo")
  tab.click("Leg day")
  expect duration(tab) == "8:02"
}

test "a downloaded workout opens in another browser, and other files are refused" {
  (name, body) = download_from(open_workout(small_workout()))
  expect name == "Leg day.json"

  other = open_tab("/", browser: "phone")
  bad_files = [
    ("notes.json", "\{}"),
    ("deep.json", `{"id":1,"root":` + `{"children":[`.repeat(20_000)),
  ]
  for (bad_name, text) in bad_files {
    open_in(other, bad_name, text.bytes)
    expect other.is_visible("{bad_name} isn't a workout that this page can read.")
  }

  open_in(other, name, body)
  expect titles(other)[4..] == ["Leg day"]
  other.click("Leg day")
  expect duration(other) == "8:02"
}

test "an interval and switching sides are each kept in a duplicate and in a file" {
  (root, tag, words) = each(
    (cases.swings_then_plank(), ".interval", "every 1:00"),
    (cases.snatches_then_plank(), ".switching", "switching sides"),
  )

  tab = open_workout(root)
  choose_from_more(tab, "Duplicate workout")
  (name, body) = download_from(tab)
  tab.click("Catalog")
  open_in(tab, name, body)
  expect tab.texts(css(".hub strong")) == ["11:00", "11:00", "11:00"]
  expect tab.texts(css(tag)) == [words, words, words]
}

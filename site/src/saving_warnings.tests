import test_tabs { BrowserTab, css, open_tab }
import ./pages { duration, enter, open_workout, row, small_workout }

with test_tabs

fn damage_catalog(tab: BrowserTab) {
  tab.store(:local, "catalog", "not a catalog")
  tab.reload()
}

test "a damaged catalog is reported" {
  tab = open_tab("/")
  expect tab.count(css(".alert")) == 0
  damage_catalog(tab)
  expect tab.has_text(css(".alert"), "couldn't be read")
}

test "a damaged catalog is reported at a workout's own address too" {
  tab = open_tab("/?card=1")
  damage_catalog(tab)
  expect tab.count(css(".alert"), showing: "couldn't be read") == 1
}

test "the next save puts a damaged catalog aside, and ends the warning" {
  tab = open_tab("/")
  damage_catalog(tab)
  expect tab.count(css(".alert")) == 1 and tab.count(css(".workout-card")) == 4
  tab.click("Kettlebell Ladders")
  tab.click(row("Plank"))
  tab.click("Delete block")
  tab.reload()
  expect duration(tab) == "29:52" and tab.count(css(".alert")) == 0
  expect tab.stored(:local, "catalog.unread") == "not a catalog"
}

test "a save that fails is reported" {
  tab = open_workout(small_workout())
  tab.set_storage_full(true)
  enter(tab, "Rest after a set", "0")
  expect tab.has_text(css(".alert"), "couldn't save your changes")

  // The change is still on the page, and goes in with the next save that works.
  tab.set_storage_full(false)
  enter(tab, "Name", "No rest")
  expect tab.count(css(".alert")) == 0
  tab.reload()
  expect duration(tab) == "6:52"
}

fn is_warning_in_sight(tab: BrowserTab, height: F64) -> Bool {
  box = tab.bounding_box(css(".alert"))
  box.y >= 0.0 and box.y + box.height <= height
}

test "a failed save is seen on a phone, where the outline is far down the page" {
  set_time_limit(2m)
  tab = open_tab("/?card=1")
  tab.resize(390, 800)
  tab.set_storage_full(true)
  tab.click(row("Plank"))
  enter(tab, "Seconds", "50")
  expect is_warning_in_sight(tab, 800.0)
}

type Trouble = unreadable | unsaved

test "trouble with saving is in sight on every screen, however far it's scrolled" {
  set_time_limit(2m)
  (trouble, has_workout_open) = (each(Trouble.all), each(false, true))
  tab = open_tab("/?card=1")
  tab.resize(each(390, 1280), 600)
  match trouble {
    :unreadable => damage_catalog(tab)
    :unsaved => {
      tab.set_storage_full(true)
      enter(tab, "Name", "Tuesday")
    }
  }

  if not has_workout_open { tab.click("Catalog") }
  expect is_warning_in_sight(tab, 600.0)
  tab.scroll_by(css("h1"), 0.0, 5000.0)
  expect tab.bounding_box(css(".top-bar")).y < -100.0 and is_warning_in_sight(tab, 600.0)
}

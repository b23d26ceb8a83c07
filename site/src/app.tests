import test_tabs { BrowserTab, css, open_tab }
import ./pages { duration, enter, row }

with test_tabs

test "the catalog starts with four samples, and says how long each takes" {
  tab = open_tab("/")
  expect tab.texts(css(".workout-card h2"))
    == ["Kettlebell Ladders", "Hotel Room Pyramid", "Heavy Supersets", "Twenty On, Ten Off"]

  // The last has two warm-up rounds of 40 + 5 + 10 + 20 s, four waves of 4 × 20 + 3 × 10 + 60 s,
  // and a cool-down of 30 + 5 + 30 + 5 + 60 s.
  expect tab.texts(css(".workout-card:nth-child(4) .hub strong")) == ["16:00"]
  expect tab.texts(css(".workout-card:nth-child(4) .hub small")) == ["23 sets"]
  expect tab.count(css(".workout-card:nth-child(4) path.set")) == 23
  expect tab.texts(css(".workout-card:nth-child(4) .count")) == ["× 2", "× 4", "× 1"]
  expect tab.texts(css(".workout-card:nth-child(4) .kit")) == ["No equipment"]
  expect tab.texts(css(".workout-card:nth-child(1) .kit")) == ["Kettlebell, Pull-up bar, Jump rope"]
}

test "a damaged catalog is reported" {
  tab = open_tab("/")
  expect tab.count(css(".alert")) == 0
  tab.store(:local, "catalog", "not a catalog")
  tab.reload()
  expect tab.has_text(css(".alert"), "couldn't be read")
}

test "a damaged catalog is reported at a workout's own address too" {
  tab = open_tab("/?card=1")
  tab.store(:local, "catalog", "not a catalog")
  tab.reload()
  expect tab.count(css(".alert"), showing: "couldn't be read") == 1
}

test "the next save puts a damaged catalog aside, and ends the warning" {
  tab = open_tab("/")
  tab.store(:local, "catalog", "not a catalog")
  tab.reload()
  expect tab.count(css(".alert")) == 1 and tab.count(css(".workout-card")) == 4
  tab.click("Kettlebell Ladders")
  tab.click(row("Plank"))
  tab.click("Delete block")
  tab.reload()
  expect duration(tab) == "29:52" and tab.count(css(".alert")) == 0
  expect tab.stored(:local, "catalog.unread") == "not a catalog"
}

fn is_warning_in_sight(tab: BrowserTab, height: F64) -> Bool {
  box = tab.bounding_box(css(".alert"))
  box.y >= 0.0 and box.y + box.height <= height
}

test "a failed save is seen on a phone, where the outline is far down the page" {
  set_time_limit(2m)
  tab = open_tab("/?card=1")
  tab.resize(390, 800)
  tab.set_storage_full(true)
  tab.click(row("Plank"))
  enter(tab, "Seconds", "50")
  expect is_warning_in_sight(tab, 800.0)
}

type Trouble = unreadable | unsaved

test "trouble with saving is in sight on every screen, however far it's scrolled" {
  set_time_limit(2m)
  (trouble, has_workout_open) = (each(Trouble.all), each(false, true))
  tab = open_tab("/?card=1")
  tab.resize(each(390, 1280), 600)
  match trouble {
    :unreadable => {
      tab.store(:local, "catalog", "not a catalog")
      tab.reload()
    }
    :unsaved => {
      tab.set_storage_full(true)
      enter(tab, "Name", "Tuesday")
    }
  }

  if not has_workout_open { tab.click("Catalog") }
  expect is_warning_in_sight(tab, 600.0)
  tab.scroll_by(css("h1"), 0.0, 5000.0)
  expect tab.bounding_box(css(".top-bar")).y < -100.0 and is_warning_in_sight(tab, 600.0)
}

test "a card opens its workout, and Back returns to the catalog" {
  tab = open_tab("/")
  tab.click("Heavy Supersets")
  expect tab.texts(css("h1")) == ["Heavy Supersets"]
  tab.back()
  expect tab.count(css(".workout-card")) == 4
  tab.visit("/?card=99")
  expect tab.is_visible("That workout isn't in this browser's catalog.")
}

test "clicking and typing at random breaks nothing" {
  set_time_limit(12m)
  for address in ["/", "/?card=1", "/?card=4"] {
    tab = open_tab(address)
    tab.run_random_steps(60)
    tab.close()
  }
}

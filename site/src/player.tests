import test_tabs { BrowserTab, css, wait }
import ./pages { open_workout, small_workout }

with test_tabs

fn open_timer() -> BrowserTab {
  tab = open_workout(small_workout())
  tab.click("Start timer")
  tab
}

fn reading(tab: BrowserTab) -> Text {
  tab.texts(css(".player .countdown, .player .to-go, .player h3")).join(" | ")
}

test "the timer counts down each step, and stands still while it's paused" {
  tab = open_timer()
  wait(5s)
  expect reading(tab) == "0:40 | 8:02 to go | Jumping jacks"
  tab.click("Go")
  wait(42500ms)
  expect reading(tab) == "0:08 | 7:20 to go | Rest"
  expect tab.is_visible("Next: Goblet squat, 8 reps · Kettlebell")
  expect tab.count(css(".player path.set.faded")) == 1
  expect tab.attribute(css(".hand"), "transform") == "rotate(31.37)"

  tab.click("Pause")
  wait(1m)
  tab.click("Resume")
  wait(8s)
  expect reading(tab) == "0:24 | 7:12 to go | Goblet squat"
}

test "steps can be skipped either way, but not past the ends" {
  tab = open_timer()
  tab.click("Previous step")
  for _ in 0..4 { tab.click("Next step") }
  expect reading(tab) == "0:24 | 6:38 to go | Split squat"
  expect tab.texts(css(".player .amount")) == ["8 reps · Left · Dumbbells"]
  for _ in 0..17 { tab.click("Next step") }
  expect reading(tab) == "0:00 | 0:00 to go | Done!"
  tab.click("Previous step")
  expect reading(tab) == "0:30 | 0:30 to go | Plank"
  expect tab.is_visible("This is the last set.")
}

test "the timer ends with the last set, and can go again" {
  tab = open_timer()
  for _ in 0..18 { tab.click("Next step") }
  tab.click("Resume")
  wait(29500ms)
  expect reading(tab) == "0:01 | 0:01 to go | Plank"
  wait(10s)
  expect reading(tab) == "0:00 | 0:00 to go | Done!"
  tab.click("Go again")
  wait(1500ms)
  expect reading(tab) == "0:39 | 8:01 to go | Jumping jacks"
  tab.press("escape")
  expect tab.count(css(".player")) == 0
}

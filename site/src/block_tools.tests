import test_tabs { css }
import ./helpers { hold, workout }
import ./pages { block_names, duration, open_workout, row, small_workout }

with test_tabs

test "the buttons move a block up, down, in and out, as far as it can go" {
  tab = open_workout(small_workout())
  tab.click(row("Goblet squat"))
  expect tab.is_disabled("Move up") and tab.is_disabled("Move into the block above")
  tab.click("Move down")
  expect block_names(tab)[3..] == ["Split squat", "Goblet squat", "Plank"]

  // Outside Main, it loses its set of 10 reps and the 10 s of rest before that.
  tab.click("Move out of its block")
  expect duration(tab) == "7:22" and tab.is_disabled("Move out of its block")
  tab.click("Move into the block above")
  expect duration(tab) == "8:02"
  tab.click("Move up")
  expect block_names(tab)[3..] == ["Goblet squat", "Split squat", "Plank"]
}

test "a block is duplicated, wrapped in rounds and deleted, and Undo brings it back" {
  tab = open_workout(small_workout())
  tab.click(row("Plank"))
  tab.click("Duplicate block")
  expect duration(tab) == "10:02"
  tab.click("Wrap in rounds")
  expect duration(tab) == "12:02" and tab.value("Name") == "Rounds"
  tab.click("Delete block")
  expect duration(tab) == "8:02" and tab.value("Name") == "Leg day"
  tab.click("Undo")
  expect block_names(tab)[5..] == ["Plank", "Rounds", "Plank"]
}

test "the dial picks out the selected block, and a click on it selects one" {
  tab = open_workout(small_workout())
  expect tab.count(css("path.faded")) == 0
  tab.click(row("Split squat"))
  expect tab.count(css("path.set:not(.faded)")) == 4
  expect tab.texts(css(".legend")) == ["Split squat unrolls to 8, 10 reps."]
  tab.fire_event(css("path.set.tint-0"), "click")
  expect tab.value("Name") == "Jumping jacks"
}

test "a wrap that would nest too deep is refused, and leaves nothing to undo" {
  tab = open_workout(workout([hold("Plank", 30)]))
  tab.click(row("Plank"))
  for _ in 0..5 { tab.click("Wrap in rounds") }
  expect duration(tab) == "16:00"
  saved = tab.stored(:local, "catalog")
  tab.click("Wrap in rounds")
  expect tab.is_visible("Blocks can be nested up to 6 deep.")
  expect duration(tab) == "16:00" and tab.stored(:local, "catalog") == saved
  tab.click("Undo")
  expect duration(tab) == "8:00"
}

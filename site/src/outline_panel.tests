import test_tabs { css, open_tab, role }
import ./helpers { workout }
import ./outline { Block }
import ./pages { block_names, duration, open_workout, row, small_workout }

with test_tabs

test "the outline sums up each block, and the top-level times make the whole" {
  tab = open_workout(small_workout())
  expect tab.texts(css(".block .tags"))
    == ["", "40 s", "2 rounds · +2 reps", "8–10 reps", "8–10 reps · each side", "3 × 30 s"]
  expect tab.texts(css(".block .time")) == ["0:50", "0:50", "5:22", "1:14", "4:08", "1:50"]
}

test "an exercise from the library goes after the selected one, and inherits its ladder" {
  tab = open_workout(small_workout())
  tab.click(row("Goblet squat"))
  expect tab.attribute("Add an exercise", "placeholder") == "Add an exercise to Main…"
  tab.type("Add an exercise", "push")
  tab.press("enter")
  expect block_names(tab)[3..6] == ["Goblet squat", "Push-up", "Split squat"]

  // That adds 10 and 12 reps at 3 s, and two rests of 10 s.
  expect duration(tab) == "9:28"
  expect tab.value("Add an exercise") == ""
  tab.reload()
  expect duration(tab) == "9:28"
}

test "a workout is built from nothing, with a block and an exercise of the coach's own" {
  tab = open_workout(workout([]))
  tab.click("Add block")
  tab.click(role(:menuitem, "Ladder"))
  expect tab.texts(css(".block .tags")) == ["empty"]
  tab.type("Add an exercise", "  Bear crawl ")
  tab.press("enter")
  expect block_names(tab) == ["Ladder", "Bear crawl"]

  // That's 10 + 12 + 14 + 16 reps at 3 s, and three rests of 45 s.
  expect duration(tab) == "4:51"
}

test "a block is dragged into another, and that can be undone and redone" {
  tab = open_workout(small_workout())
  expect tab.is_disabled("Undo")
  tab.drag(row("Plank"), row("Main"))

  // Main now has the planks in each round, and ends the workout: 50 + (212 + 60) + 230 s.
  expect duration(tab) == "9:12"
  tab.click("Undo")
  expect duration(tab) == "8:02" and tab.is_disabled("Undo")
  tab.press("ctrl+shift+z")
  expect duration(tab) == "9:12" and tab.is_disabled("Redo")
}

test "two tabs share their edits, and Undo in one can't erase the other's" {
  set_time_limit(2m)
  first = open_workout(small_workout())
  second = open_tab("/?card=1")
  first.type("Add an exercise", "wall sit")
  first.press("enter")
  expect first.is_enabled("Undo")
  second.type("Add an exercise", "burpee")
  second.press("enter")
  expect block_names(first)[6..] == ["Wall sit", "Burpee"]
  expect first.is_disabled("Undo")

  first.type("Add an exercise", "dip")
  first.press("enter")
  first.click("Undo")
  expect first.is_disabled("Undo") and block_names(second)[6..] == ["Wall sit", "Burpee"]
}

test "an Every minute block has ten rounds on the clock, and doesn't inherit a rest" {
  tab = open_workout(Block { ..workout([]), rest: 45 })
  tab.click("Add block")
  tab.click(role(:menuitem, "Every minute"))
  expect tab.texts(css(".block .tags")) == ["empty · every 1:00"]
  expect tab.value("Rest after a set") == "0"
  tab.type("Add an exercise", "Bear crawl")
  tab.press("enter")
  expect tab.texts(css(".block .tags")) == ["10 rounds · every 1:00", "10 reps"]
  expect duration(tab) == "9:30" and tab.value("Start a set every") == ""
}

import test_tabs { css, role }
import ./helpers { workout }
import ./pages { duration, enter, open_workout }

with test_tabs

test "a workout can be timed and shortened once a new block has an exercise in it" {
  (block, exercises, time, steps) = each(
    ("Circuit", ["Push-up"].list(), "3:30", "Push-up, Rest, Push-up, Rest, Push-up"),
    ("Left-right pair", ["Push-up"].list(), "1:00", "Push-up Left, Push-up Right"),
    ("Alternation", ["Push-up", "Plank"].list(), "2:00", "Push-up, Plank, Push-up, Plank"),
  )

  tab = open_workout(workout([]))
  expect tab.is_disabled("Start timer") and tab.is_disabled("Shorten")
  tab.click("Add block")
  tab.click(role(:menuitem, block))
  for name in exercises { enter(tab, "Add an exercise", name) }
  expect duration(tab) == time and tab.texts(css(".sequence .step")).join(", ") == steps
  expect tab.is_enabled("Start timer") and tab.is_enabled("Shorten")
}

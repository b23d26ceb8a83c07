import test_tabs { css }
import ./cases
import ./helpers { reps, workout }
import ./movements { named }
import ./pages { enter, open_workout, row, small_workout }

with test_tabs

test "each muscle group's work is listed and shaded" {
  tab = open_workout(small_workout())
  expect tab.texts(css(".muscles li")) == [
    "Glutes 6 sets, 54 reps 2:42",
    "Quads 6 sets, 54 reps 2:42",
    "Core 3 sets 1:30",
    "Shoulders 1 set 0:40",
    "Calves 1 set 0:40",
  ]
  expect tab.texts(css(".sides")) == ["Left 0:54, right 0:54"]
  for (muscle, heat) in [("quads", 100), ("core", 55), ("chest", 0)] {
    expect tab.count(css("[data-muscle={muscle}][style*=' {heat}%']")) == 2
  }
}

test "each equipment change is listed with its time" {
  tab = open_workout(small_workout())
  expect tab.texts(css(".equipment .kit .badge")) == ["Kettlebell", "Dumbbells"]
  expect tab.is_visible("3 changes")
  expect tab.texts(css(".changes li"))
    == ["1:24 Kettlebell → Dumbbells", "3:22 Dumbbells → Kettlebell", "4:02 Kettlebell → Dumbbells"]
}

test "a change with no time to make it is pointed out" {
  tab = open_workout(workout([named("Deadlift"), named("Pull-up")]))
  expect tab.texts(css(".changes li")) == ["0:15 Barbell → Pull-up bar no rest"]
}

test "a workout with no muscles or equipment says so" {
  tab = open_workout(workout([reps("Mystery", 5)]))
  expect tab.is_visible("No exercise here names a muscle group yet.")
  expect tab.is_visible("None is needed.") and tab.count(css(".sides")) == 0
}

test "rounds that run over are marked in the outline, and listed on the page and on paper" {
  tab = open_workout(cases.climb())
  for is_printing in [true, false] {
    tab.set_printing(is_printing)
    expect tab.texts(css(".overruns li"))
      == ["Climb 4/5, at 3:00, runs over by 0:03", "Climb 5/5, at 4:03, runs over by 0:12"]
    expect tab.is_visible("Running over")
    expect tab.texts(css(".block:has(.badge) .name")) == ["Climb"] and tab.is_visible("runs over")
  }

  tab.click(row("Climb"))
  enter(tab, "Start a round every", "72")
  expect not tab.is_visible("Running over") and tab.count(css(".block .badge")) == 0
}

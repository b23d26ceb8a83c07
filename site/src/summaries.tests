import test_tabs { css }
import ./helpers { reps, workout }
import ./movements { named }
import ./pages { open_workout, small_workout }

with test_tabs

test "each muscle group's work is listed and shaded" {
  tab = open_workout(small_workout())
  expect tab.texts(css(".muscles li")) == [
    "Glutes 6 sets, 54 reps 2:42",
    "Quads 6 sets, 54 reps 2:42",
    "Core 3 sets 1:30",
    "Shoulders 1 set 0:40",
    "Calves 1 set 0:40",
  ]
  expect tab.texts(css(".sides")) == ["Left 0:54, right 0:54"]
  for (muscle, heat) in [("quads", 100), ("core", 55), ("chest", 0)] {
    expect tab.count(css("[data-muscle={muscle}][style*=' {heat}%']")) == 2
  }
}

test "each equipment change is listed with its time" {
  tab = open_workout(small_workout())
  expect tab.texts(css(".equipment .kit .badge")) == ["Kettlebell", "Dumbbells"]
  expect tab.is_visible("3 changes")
  expect tab.texts(css(".changes li"))
    == ["1:24 Kettlebell → Dumbbells", "3:22 Dumbbells → Kettlebell", "4:02 Kettlebell → Dumbbells"]
}

test "a change with no time to make it is pointed out" {
  tab = open_workout(workout([named("Deadlift"), named("Pull-up")]))
  expect tab.texts(css(".changes li")) == ["0:15 Barbell → Pull-up bar no rest"]
}

test "a workout with no muscles or equipment says so" {
  tab = open_workout(workout([reps("Mystery", 5)]))
  expect tab.is_visible("No exercise here names a muscle group yet.")
  expect tab.is_visible("None is needed.") and tab.count(css(".sides")) == 0
}

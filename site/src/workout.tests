import test_tabs { css, open_tab }
import ./cases
import ./helpers { workout }
import ./outline { Block }
import ./pages { duration, enter, open_workout, row, small_workout }

with test_tabs

test "the sequence lists every step, and adds up to the stated duration" {
  tab = open_workout(small_workout())
  expect tab.texts(css(".sequence .step")) == [
    "Jumping jacks", "Rest", "Goblet squat", "Rest", "Split squat Left", "Rest",
    "Split squat Right", "Rest", "Goblet squat", "Rest", "Split squat Left", "Rest",
    "Split squat Right", "Rest", "Plank", "Rest", "Plank", "Rest", "Plank",
  ]
  expect tab.texts(css("[data-field=time]")).join(" ")
    == "0:40 0:10 0:24 0:10 0:24 0:10 0:24 1:00 0:30 0:10 0:30 0:10 0:30 1:00 0:30 0:10 0:30 0:10 0:30"
  expect tab.texts(css("[data-field=start]")).join(" ")
    == "0:00 0:40 0:50 1:14 1:24 1:48 1:58 2:22 3:22 3:52 4:02 4:32 4:42 5:12 6:12 6:42 6:52 7:22 7:32"
  expect tab.texts(css("[data-field=amount]")).filter(text => not text.is_empty()) == [
    "40 s", "8 reps", "8 reps", "8 reps", "10 reps", "10 reps", "10 reps", "30 s", "30 s", "30 s",
  ]
  expect tab.is_visible("19 steps, 8:02 in all")
  expect tab.texts(css(".overview .hub strong")) == ["8:02"]
  expect tab.texts(css(".figures dd")) == ["4:52", "3:10", "54"]
}

test "each step says where it is, and each rest says why it's that long" {
  notes = open_workout(small_workout()).texts(css(".sequence .note"))
  expect notes[..3] == ["Warm-up", "After Jumping jacks", "Main 1/2"]
  expect notes[7..9] == ["Longest of Main 1:00, Split squat 0:10", "Main 2/2"]
  expect notes[16] == "set 2/3"
}

test "an empty workout says what to do" {
  tab = open_workout(workout([]))
  expect tab.texts(css(".overview .hub strong")) == ["0:00"]
  expect tab.is_visible("Add an exercise, and the sequence appears here.")
}

test "every screen fits a phone, and the sequence scrolls to its end" {
  tab = open_tab("/")
  tab.resize(360, 740)
  expect not tab.overflows_horizontally(css("html"))
  tab.click("Kettlebell Ladders")
  expect not tab.overflows_horizontally(css("html"))
    and not tab.overflows_horizontally(css(".steps"))
  for _ in 0..3 { tab.scroll_by(css(".steps"), 0.0, 5000.0) }
  expect tab.texts(css("[data-field=start]")).last() == "31:32"

  tab.click(row("Finisher"))
  expect tab.bounding_box(css(".inspector")).width == 360.0
  tab.click("Done")
  for (button, window) in [("Shorten", ".shorten"), ("Start timer", ".player")] {
    tab.click(button)
    expect not tab.overflows_horizontally(css(window))
    tab.press("escape")
  }
}

test "a printout has every step, and none of the controls" {
  tab = open_tab("/?card=1")
  expect tab.is_visible("Shorten")
  tab.set_printing(true)
  expect tab.count(css(".sequence .step")) == 87 and not tab.is_visible("Shorten")
}

test "Undo's keys work after a click on something that isn't a control" {
  tab = open_workout(small_workout())
  enter(tab, "Rest after a set", "0")
  expect duration(tab) == "6:52"
  tab.click(css("h1"))
  tab.press("ctrl+z")
  expect duration(tab) == "8:02" and tab.value("Rest after a set") == "10"
}

test "a save that fails is reported" {
  tab = open_workout(small_workout())
  tab.set_storage_full(true)
  enter(tab, "Rest after a set", "0")
  expect tab.has_text(css(".alert"), "couldn't save your changes")

  // The change is still on the page, and goes in with the next save that works.
  tab.set_storage_full(false)
  enter(tab, "Name", "No rest")
  expect tab.count(css(".alert")) == 0
  tab.reload()
  expect duration(tab) == "6:52"
}

test "the sequence says that a rest is a wait, and whose, and counts it as rest" {
  tab = open_workout(cases.swings_then_plank())
  expect tab.texts(css(".sequence .step"))[18..] == ["Swing", "Wait", "Plank"]
  expect tab.texts(css("[data-field=start]"))[18..] == ["9:00", "9:30", "10:00"]
  expect tab.texts(css(".sequence .note"))[19] == "Wait after Every minute"
  expect duration(tab) == "11:00" and tab.texts(css(".figures dd")) == ["6:00", "5:00", "100"]
}

test "a wait that meets another rest is a wait unless that one is longer" {
  (round_rest, step, note) = each(
    (45, "Rest", "Longest of Waves 0:45, wait after Row 0:20"),
    (20, "Wait", "Longest of Waves 0:20, wait after Row 0:20"),
    (15, "Wait", "Longest of wait after Row 0:20, Waves 0:15"),
  )

  tab = open_workout(workout([Block { ..cases.waves(), round_rest }]))
  expect tab.texts(css(".sequence .step"))[5] == step
  expect tab.texts(css(".sequence .note"))[5] == note
}

test "rounds that run over are marked in the outline, and listed on the page and on paper" {
  tab = open_workout(cases.climb())
  for is_printing in [true, false] {
    tab.set_printing(is_printing)
    expect tab.texts(css(".overruns li"))
      == ["Climb 4/5, at 3:00, runs over by 0:03", "Climb 5/5, at 4:03, runs over by 0:12"]
    expect tab.is_visible("Running over")
    expect tab.texts(css(".block:has(.badge) .name")) == ["Climb"] and tab.is_visible("runs over")
  }

  tab.click(row("Climb"))
  enter(tab, "Start a round every", "72")
  expect not tab.is_visible("Running over") and tab.count(css(".block .badge")) == 0
}

test "where sides switch, the sequence and the totals show each round's side" {
  tab = open_workout(cases.snatches_then_plank())
  expect tab.texts(css(".sequence .step"))[..5]
    == ["Snatch Left", "Wait", "Snatch Right", "Wait", "Snatch Left"]
  expect tab.texts(css(".sequence .note"))[2] == "Every minute 2/10"
  expect duration(tab) == "11:00" and tab.texts(css(".sides")) == ["Left 1:15, right 1:15"]
}

import test_tabs { BrowserTab, css }
import ./cases
import ./helpers { circuit, reps, workout }
import ./outline { Block, Ladder }
import ./pages { duration, enter, open_with, open_workout, row, small_workout }

with test_tabs

test "the sequence lists every step, and adds up to the stated duration" {
  tab = open_workout(small_workout())
  expect tab.texts(css(".sequence .step")) == [
    "Jumping jacks", "Rest", "Goblet squat", "Rest", "Split squat Left", "Rest",
    "Split squat Right", "Rest", "Goblet squat", "Rest", "Split squat Left", "Rest",
    "Split squat Right", "Rest", "Plank", "Rest", "Plank", "Rest", "Plank",
  ]
  expect tab.texts(css("[data-field=time]")).join(" ")
    == "0:40 0:10 0:24 0:10 0:24 0:10 0:24 1:00 0:30 0:10 0:30 0:10 0:30 1:00 0:30 0:10 0:30 0:10 0:30"
  expect tab.texts(css("[data-field=start]")).join(" ")
    == "0:00 0:40 0:50 1:14 1:24 1:48 1:58 2:22 3:22 3:52 4:02 4:32 4:42 5:12 6:12 6:42 6:52 7:22 7:32"
  expect tab.texts(css("[data-field=amount]")).filter(text => not text.is_empty()) == [
    "40 s", "8 reps", "8 reps", "8 reps", "10 reps", "10 reps", "10 reps", "30 s", "30 s", "30 s",
  ]
  expect tab.is_visible("19 steps, 8:02 in all")
  expect tab.texts(css(".overview .hub strong")) == ["8:02"]
  expect tab.texts(css(".figures dd")) == ["4:52", "3:10", "54"]
}

test "each step says where it is, and each rest says why it's that long" {
  notes = open_workout(small_workout()).texts(css(".sequence .note"))
  expect notes[..3] == ["Warm-up", "After Jumping jacks", "Main 1/2"]
  expect notes[7..9] == ["Longest of Main 1:00, Split squat 0:10", "Main 2/2"]
  expect notes[16] == "set 2/3"
}

test "the sequence says that a rest is a wait, and whose, and counts it as rest" {
  tab = open_workout(cases.swings_then_plank())
  expect tab.texts(css(".sequence .step"))[18..] == ["Swing", "Wait", "Plank"]
  expect tab.texts(css("[data-field=start]"))[18..] == ["9:00", "9:30", "10:00"]
  expect tab.texts(css(".sequence .note"))[19] == "Wait after Every minute"
  expect duration(tab) == "11:00" and tab.texts(css(".figures dd")) == ["6:00", "5:00", "100"]
}

test "a wait that meets another rest is a wait unless that one is longer" {
  (round_rest, step, note) = each(
    (45, "Rest", "Longest of Waves 0:45, wait after Row 0:20"),
    (20, "Wait", "Longest of Waves 0:20, wait after Row 0:20"),
    (15, "Wait", "Longest of wait after Row 0:20, Waves 0:15"),
  )

  tab = open_workout(workout([Block { ..cases.waves(), round_rest }]))
  expect tab.texts(css(".sequence .step"))[5] == step
  expect tab.texts(css(".sequence .note"))[5] == note
}

test "where sides switch, the sequence and the totals show each round's side" {
  tab = open_workout(cases.snatches_then_plank())
  expect tab.texts(css(".sequence .step"))[..5]
    == ["Snatch Left", "Wait", "Snatch Right", "Wait", "Snatch Left"]
  expect tab.texts(css(".sequence .note"))[2] == "Every minute 2/10"
  expect duration(tab) == "11:00" and tab.texts(css(".sides")) == ["Left 1:15, right 1:15"]
}

const starts = ".steps [data-field=start]"

// Each match is on one line, and its cell holds all of it.
fn expect_whole(tab: BrowserTab, times: Str) {
  expect tab.bounding_boxes(css(times)).all(box => box.height < 25.0)
  expect not tab.overflows_horizontally(css(".steps td:has([data-field])"))
}

fn scroll_to_end(tab: BrowserTab) {
  for _ in 0..3 { tab.scroll_by(css(".steps"), 0.0, 50000.0) }
}

test "on a phone, the start times past an hour are each on one line" {
  set_time_limit(2m)
  tab = open_with(:finger, "/?card=3")
  tab.click(row("Press and hinge"))
  enter(tab, "Rounds", "10")
  tab.click("Whole workout")
  expect duration(tab) == "1:07:11"
  for width in [360, 390, 430] {
    tab.resize(width, 800)
    scroll_to_end(tab)
    late = tab.texts(css(starts)).filter(text => text.size > 5)
    expect late.size == 13 and late[0] == "1:00:15" and late[12] == "1:06:31"
    expect_whole(tab, starts)
  }
}

test "every time in the sequence is whole and on one line, however long and in any window" {
  set_time_limit(4m)

  // Each of these needs more digits than the one before.
  (rounds, sets, pace, last_start) = each(
    (1, 2, 60, "20:00"),
    (1, 2, 300, "1:40:00"),
    (1, 10, 300, "33:00:00"),
    (1, 30, 300, "251:20:00"),
    (30, 30, 300, "14519:20:00"),
  )

  ladder = Ladder { reps: 60 }
  carry = Block { ..reps("Single-arm overhead carry", 200), rounds: sets, pace, ladder }
  tab = open_workout(workout([Block { ..circuit("Climb", rounds, [carry]), ladder }]))
  for width in [360, 430, 667, 740, 1130, 1920] {
    tab.resize(width, 800)
    scroll_to_end(tab)
    expect tab.texts(css(starts)).last() == last_start
    expect_whole(tab, ".steps :is([data-field=start], [data-field=time])")
    expect not tab.overflows_horizontally(css(".steps"))
  }
}

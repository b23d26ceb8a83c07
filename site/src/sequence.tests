import test_tabs { BrowserTab, css }
import ./helpers { circuit, reps, workout }
import ./outline { Block, Ladder }
import ./pages { duration, enter, open_with, open_workout, row }

with test_tabs

const starts = ".steps [data-field=start]"

// Each match is on one line, and its cell holds all of it.
fn expect_whole(tab: BrowserTab, times: Str) {
  expect tab.bounding_boxes(css(times)).all(box => box.height < 25.0)
  expect not tab.overflows_horizontally(css(".steps td:has([data-field])"))
}

fn scroll_to_end(tab: BrowserTab) {
  for _ in 0..3 { tab.scroll_by(css(".steps"), 0.0, 50000.0) }
}

test "on a phone, the start times past an hour are each on one line" {
  set_time_limit(2m)
  tab = open_with(:finger, "/?card=3")
  tab.click(row("Press and hinge"))
  enter(tab, "Rounds", "10")
  tab.click("Whole workout")
  expect duration(tab) == "1:07:11"
  for width in [360, 390, 430] {
    tab.resize(width, 800)
    scroll_to_end(tab)
    late = tab.texts(css(starts)).filter(text => text.size > 5)
    expect late.size == 13 and late[0] == "1:00:15" and late[12] == "1:06:31"
    expect_whole(tab, starts)
  }
}

test "every time in the sequence is whole and on one line, however long and in any window" {
  set_time_limit(4m)

  // Each of these needs more digits than the one before.
  (rounds, sets, pace, last_start) = each(
    (1, 2, 60, "20:00"),
    (1, 2, 300, "1:40:00"),
    (1, 10, 300, "33:00:00"),
    (1, 30, 300, "251:20:00"),
    (30, 30, 300, "14519:20:00"),
  )

  ladder = Ladder { reps: 60 }
  carry = Block { ..reps("Single-arm overhead carry", 200), rounds: sets, pace, ladder }
  tab = open_workout(workout([Block { ..circuit("Climb", rounds, [carry]), ladder }]))
  for width in [360, 430, 667, 740, 1130, 1920] {
    tab.resize(width, 800)
    scroll_to_end(tab)
    expect tab.texts(css(starts)).last() == last_start
    expect_whole(tab, ".steps :is([data-field=start], [data-field=time])")
    expect not tab.overflows_horizontally(css(".steps"))
  }
}

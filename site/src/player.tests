import test_tabs { BrowserTab, css, open_tab, wait }
import ./cases
import ./helpers { circuit, hold, on_clock, reps, workout }
import ./pages { duration, open_timer, row, small_workout }
import ./signals { Signal }

with test_tabs

fn reading(tab: BrowserTab) -> Text {
  tab.texts(css(".player .countdown, .player .to-go, .player h3")).join(" | ")
}

test "the timer counts down each step, and stands still while it's paused" {
  tab = open_timer(small_workout())
  wait(5s)
  expect reading(tab) == "0:40 | 8:02 to go | Jumping jacks"
  tab.click("Go")
  wait(42500ms)
  expect reading(tab) == "0:08 | 7:20 to go | Rest"
  expect tab.is_visible("Next: Goblet squat, 8 reps · Kettlebell")
  expect tab.count(css(".player path.set.faded")) == 1
  expect tab.attribute(css(".hand"), "transform") == "rotate(31.37)"

  tab.click("Pause")
  wait(1m)
  tab.click("Resume")
  wait(8s)
  expect reading(tab) == "0:24 | 7:12 to go | Goblet squat"
}

test "steps can be skipped either way, but not past the ends" {
  tab = open_timer(small_workout())
  tab.click("Previous step")
  for _ in 0..4 { tab.click("Next step") }
  expect reading(tab) == "0:24 | 6:38 to go | Split squat"
  expect tab.texts(css(".player .amount")) == ["8 reps · Left · Dumbbells"]
  for _ in 0..17 { tab.click("Next step") }
  expect reading(tab) == "0:00 | 0:00 to go | Done!"
  tab.click("Previous step")
  expect reading(tab) == "0:30 | 0:30 to go | Plank"
  expect tab.is_visible("This is the last set.")
}

test "the timer ends with the last set, and can go again" {
  tab = open_timer(small_workout())
  for _ in 0..18 { tab.click("Next step") }
  tab.click("Resume")
  wait(29500ms)
  expect reading(tab) == "0:01 | 0:01 to go | Plank"
  wait(10s)
  expect reading(tab) == "0:00 | 0:00 to go | Done!"
  tab.click("Go again")
  wait(1500ms)
  expect reading(tab) == "0:39 | 8:01 to go | Jumping jacks"
  tab.press("escape")
  expect tab.count(css(".player")) == 0
}

test "an edit in another tab reaches the next timer, and not the one that's open" {
  (tab, other) = (open_tab("/?card=1"), open_tab("/?card=1"))
  tab.click("Start timer")
  other.click(row("Plank"))
  other.click("Delete block")
  expect tab.texts(css(".to-go")) == ["31:52 to go"]
  tab.click("Close the timer")
  expect duration(tab) == "29:52"
  tab.click("Start timer")
  expect tab.texts(css(".to-go")) == ["29:52 to go"]
}

data QuietDevice {}

QuietDevice is Device {
  fn ready_sound(self) {}

  fn beep(self, _signal: Signal, _delay: Duration) {}

  fn stay_awake(self) {}
}

// Presses Go, and leaves the timer half a second in.
fn start_timer(root: Block) -> BrowserTab {
  tab = open_timer(root)
  tab.click("Go")
  wait(500ms)
  tab
}

// A takes 6 s, a rest 5 s and B 4 s.
fn three_steps() -> Block { workout([Block { ..hold("A", 6), rest: 5 }, hold("B", 4)]) }

// What's heard in each of the next seconds: "." for a short beep, "-" for a long one, "!" for the
// finish, and "_" for nothing.
fn listen(seconds: Int) -> Text {
  var heard = ""
  for _ in 0..seconds {
    before = Device.beep.calls.size
    wait(1s)
    if Device.beep.calls.size == before { heard.add("_") }
    for call in Device.beep.calls[before..] {
      heard.add(match call.args.signal {
        :countdown => "."
        :next_step => "-"
        :finish => "!"
      })
    }
  }

  heard
}

test "three short beeps lead up to each step, and the finish sounds once"
    with Device = QuietDevice {} {
  _ = start_timer(three_steps())
  expect Device.beep.calls.is_empty()
  expect listen(18) == "__...-_...-...!___"
}

test "with the sound off it's silent, and the clock goes on" with Device = QuietDevice {} {
  tab = start_timer(three_steps())
  tab.click("Sound")
  expect listen(9) == "_________"
  tab.click("Sound")
  expect listen(3) == ".-."
  tab.click("Sound")
  expect listen(5) == "_____"
  expect reading(tab) == "0:00 | 0:00 to go | Done!"
}

test "a timer that's paused or closed is silent, and lets the screen sleep"
    with Device = QuietDevice {} {
  tab = start_timer(three_steps())
  expect listen(3) == "__." and Device.stay_awake.calls.size == 3
  tab.click("Pause")
  expect listen(5) == "_____" and Device.stay_awake.calls.size == 3
  tab.click("Resume")
  expect listen(3) == "..-" and Device.stay_awake.calls.size == 6
  tab.click("Close the timer")
  expect listen(5) == "_____" and Device.stay_awake.calls.size == 6
}

test "after a skip, the beeps follow the step that it landed on" with Device = QuietDevice {} {
  tab = start_timer(three_steps())
  tab.click("Next step")
  wait(500ms)
  expect listen(5) == "_...-"
}

fn board(tab: BrowserTab) -> Text { tab.texts(css(".round-clock p, .round-sets li")).join(" | ") }

test "a round on the clock shows its number, its time and its sets, and beeps only for the next"
    with Device = QuietDevice {} {
  set_time_limit(2m)
  tab = start_timer(cases.swings_then_plank())
  expect board(tab) == "Round 1 of 10 | 1:00 left on the clock | Swing, 10 reps"
  expect listen(45) == "_".repeat(45)
  expect board(tab) == "Round 1 of 10 | 0:15 left on the clock | Swing, 10 reps"
  expect listen(15) == "___________...-"
  expect board(tab) == "Round 2 of 10 | 1:00 left on the clock | Swing, 10 reps"
  for _ in 0..18 { tab.click("Next step") }
  expect reading(tab) == "1:00 | 1:00 to go | Plank" and board(tab) == ""
}

test "the innermost round is shown, and its time stops at 0:00" with Device = QuietDevice {} {
  set_time_limit(2m)
  snatch = Block { ..reps("Snatch", 2), sides: :paired }
  rows = on_clock(5, Block { ..hold("Row", 3), rounds: 2 })
  tab = start_timer(workout([on_clock(30, circuit("Outer", 2, [snatch, rows]))]))
  expect board(tab)
    == "Round 1 of 2 | 0:30 left on the clock | Snatch, 2 reps · Left | Snatch, 2 reps · Right | Row, 2 × 3 s"
  wait(18s)
  expect board(tab) == "Round 2 of 2 | 0:04 left on the clock | Row, 3 s"
  wait(6s)
  expect board(tab) == "Round 2 of 2 | 0:00 left on the clock | Row, 3 s"
  expect reading(tab) == "0:06 | 0:26 to go | Rest"
}

test "where sides switch, each round has its own number and side" with Device = QuietDevice {} {
  set_time_limit(2m)
  tab = start_timer(cases.snatches_then_plank())
  wait(70s)
  expect board(tab) == "Round 2 of 10 | 0:50 left on the clock | Snatch, 5 reps · Right"
  expect tab.texts(css(".cue h3, .cue .amount, .cue .next"))
    == ["Snatch", "5 reps · Right", "Next: Snatch, 5 reps · Left"]
}

const one_minute = "{"_".repeat(56)}...-"

test "a hidden tab is asked for every beep of a workout on the clock, and no other"
    with Device = QuietDevice {} {
  set_time_limit(4m)
  tab = start_timer(workout([cases.snatches()]))
  expect listen(5) == "_____"
  tab.hide()
  expect listen(560) == "{one_minute.repeat(9)[5..]}___________...!__________"
  expect Device.beep.calls.all(call => call.args.delay <= 100ms)
}

test "the timer's buttons take effect at once, though the tab is then hidden"
    with Device = QuietDevice {} {
  set_time_limit(4m)
  (button, heard) = each(
    ("Pause", "_".repeat(120)),
    ("Next step", one_minute),
    ("Sound", "_".repeat(60)),
    ("Close the timer", "_".repeat(60)),
  )

  tab = start_timer(workout([cases.snatches()]))
  wait(29500ms)
  tab.click(button)
  tab.hide()
  wait(500ms)
  expect listen(heard.size) == heard
  if button != "Pause" { return }
  tab.show()
  tab.click("Resume")
  tab.hide()
  wait(500ms)
  expect listen(31) == "{"_".repeat(26)}...-_"
}

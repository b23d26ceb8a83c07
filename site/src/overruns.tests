import ./cases
import ./helpers { Line, circuit, hold, on_clock, outline_of, reps, workout }
import ./model
import ./outline { Block }
import ./words

fn listed(root: Block) -> List<Text> { of(Timeline.of(root)).map(late => words.overrun(late)) }

test "a round runs over with the rest that it inherits, but there's none after the last set" {
  expect listed(cases.climb())
    == ["Climb 4/5, at 3:00, runs over by 0:03", "Climb 5/5, at 4:03, runs over by 0:12"]
  expect listed(Block { ..cases.climb(), rest: 10 }) == [
    "Climb 3/5, at 2:00, runs over by 0:04",
    "Climb 4/5, at 3:04, runs over by 0:13",
    "Climb 5/5, at 4:17, runs over by 0:12",
  ]
}

test "the rests and waits inside a block count against it, and those around it don't" {
  expect listed(workout([Block { ..cases.waves(), round_rest: 45 }])) == []
  expect listed(workout([on_clock(240, cases.waves())])) == []
  expect listed(workout([on_clock(150, cases.waves())]))
    == ["Waves 1/2, at 0:00, runs over by 0:30", "Waves 2/2, at 3:00, runs over by 0:10"]
}

test "a round that just fills its interval doesn't run over, unless it has a rest of its own" {
  full = cases.every_minute([reps("Swing", 10), reps("Squat", 10)])
  expect listed(workout([full])) == []
  expect listed(workout([Block { ..full, rounds: 2, round_rest: 1 }]))
    == ["Every minute 1/2, at 0:00, runs over by 0:01"]
}

test "rounds are listed by their starts, and the outer one first on a tie" {
  inner = on_clock(5, Block { ..hold("Inner", 10), rounds: 2 })
  expect listed(workout([on_clock(15, circuit("Outer", 1, [inner]))])) == [
    "Outer 1/1, at 0:00, runs over by 0:05",
    "Inner 1/2, at 0:00, runs over by 0:05",
    "Inner 2/2, at 0:10, runs over by 0:05",
  ]
}

test "the list agrees with a coach's stopwatch" (lines: List<Line>) {
  root = outline_of(lines)
  found = of(Timeline.of(root))
  expect found.map(late => (late.lap.name, late.lap.round + 1, Int(late.lap.start), late.seconds))
    == model.late_rounds(root)
}

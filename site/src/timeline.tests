import ./helpers { Line, circuit, hold, outline_of, workout }
import ./model

// Each step as text, such as "0 A 10" for ten seconds of A at the start.
fn steps(children: [Block]) -> List<Text> {
  Timeline.of(workout(children)).steps.map(step => {
    "{step.start} {step.bout()?.effort.work.name else "rest"} {step.seconds}"
  })
}

fn resting(round_rest: Int, block: Block) -> Block { Block { ..block, round_rest } }

test "an empty workout takes no time" {
  timeline = Timeline.of(workout([]))
  expect timeline.steps.is_empty() and timeline.seconds == 0
}

test "only the longest rest is taken, whichever block it belongs to" {
  for (own, inner, outer) in [(40, 20, 30), (20, 40, 30), (20, 30, 40), (40, 40, 40)] {
    nested = resting(inner, circuit("Inner", 1, [Block { ..hold("A", 10), rest: own }]))
    expect steps([resting(outer, circuit("Outer", 1, [nested])), hold("B", 5)])
      == ["0 A 10", "10 rest 40", "50 B 5"]
  }
}

test "an outer block's rest waits until its own round ends, and the last rest is dropped" {
  inner = resting(20, circuit("Inner", 2, [hold("A", 10)]))
  expect steps([resting(60, circuit("Outer", 2, [inner]))])
    == ["0 A 10", "10 rest 20", "30 A 10", "40 rest 60", "100 A 10", "110 rest 20", "130 A 10"]
}

test "a block of one round ends at each visit, and on each side" {
  once = resting(20, circuit("Once", 1, [hold("A", 10)]))
  expected: List<Text> = ["0 A 10", "10 rest 20", "30 A 10"]
  expect steps([circuit("Twice", 2, [once])]) == expected
  expect steps([Block { ..circuit("Pair", 1, [once]), is_paired: true }]) == expected
}

test "rest passes down until a block sets its own, which may be zero" {
  nonstop = Block { ..circuit("Nonstop", 1, [hold("B", 5), hold("C", 5)]), rest: 0 }
  outer = Block { ..circuit("Outer", 1, [hold("A", 5), nonstop, hold("D", 5)]), rest: 15 }
  expect steps([outer]) == ["0 A 5", "5 rest 15", "20 B 5", "25 C 5", "30 D 5"]
}

test "a block with nothing in it earns no rest" {
  expect steps([hold("A", 5), resting(60, circuit("Empty", 2, [])), hold("B", 5)])
    == ["0 A 5", "5 B 5"]
}

test "the timeline agrees with a coach's stopwatch" (lines: List<Line>) {
  root = outline_of(lines)
  timeline = Timeline.of(root)
  expected = model.entries(root)
  expect timeline.seconds == expected.sum(entry => entry.seconds)
  expect timeline.steps.map(entry_of) == expected
}

fn entry_of(step: Step) -> model.Entry {
  bout = step.bout() else return model.Entry { seconds: step.seconds }
  work = bout.effort.work
  model.Entry { name: work.name, reps: work.reps, side: bout.effort.side, seconds: step.seconds }
}

test "each rest is the longest of those that are listed as due" (lines: List<Line>) {
  timeline = Timeline.of(outline_of(lines))
  for at, step in timeline.steps {
    longest = timeline.endings_at(at).map(ending => Int(ending.seconds)).max()
    expect longest == if step.activity is :rest { some(step.seconds) } else { none }
  }
}

test "each set and each round knows the second at which it starts" (lines: List<Line>) {
  var seen = List<unroll.Lap>()
  for step in Timeline.of(outline_of(lines)).steps {
    bout = step.bout() else continue
    expect bout.start == step.start
    expect bout.laps.all(lap => seen.has(lap) or lap.start == step.start)
    seen = bout.laps
  }
}

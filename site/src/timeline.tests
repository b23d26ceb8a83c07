import ./cases
import ./helpers { Line, circuit, hold, on_clock, outline_of, pair, reps, switching, workout }
import ./model
import ./totals

// Each step as text, such as "0 A 10" for ten seconds of A at the start.
fn steps(children: [Block]) -> List<Text> {
  Timeline.of(workout(children)).steps.map(step => {
    "{step.start} {step.bout()?.effort.work.name else "rest"} {step.seconds}"
  })
}

fn resting(round_rest: Int, block: Block) -> Block { Block { ..block, round_rest } }

test "an empty workout takes no time" {
  timeline = Timeline.of(workout([]))
  expect timeline.steps.is_empty() and timeline.seconds == 0
}

test "only the longest rest is taken, whichever block it belongs to" {
  for (own, inner, outer) in [(40, 20, 30), (20, 40, 30), (20, 30, 40), (40, 40, 40)] {
    nested = resting(inner, circuit("Inner", 1, [Block { ..hold("A", 10), rest: own }]))
    expect steps([resting(outer, circuit("Outer", 1, [nested])), hold("B", 5)])
      == ["0 A 10", "10 rest 40", "50 B 5"]
  }
}

test "an outer block's rest waits until its own round ends, and the last rest is dropped" {
  inner = resting(20, circuit("Inner", 2, [hold("A", 10)]))
  expect steps([resting(60, circuit("Outer", 2, [inner]))])
    == ["0 A 10", "10 rest 20", "30 A 10", "40 rest 60", "100 A 10", "110 rest 20", "130 A 10"]
}

test "a block of one round ends at each visit, and on each side" {
  once = resting(20, circuit("Once", 1, [hold("A", 10)]))
  expected: List<Text> = ["0 A 10", "10 rest 20", "30 A 10"]
  expect steps([circuit("Twice", 2, [once])]) == expected
  expect steps([Block { ..circuit("Pair", 1, [once]), sides: :paired }]) == expected
}

test "rest passes down until a block sets its own, which may be zero" {
  nonstop = Block { ..circuit("Nonstop", 1, [hold("B", 5), hold("C", 5)]), rest: 0 }
  outer = Block { ..circuit("Outer", 1, [hold("A", 5), nonstop, hold("D", 5)]), rest: 15 }
  expect steps([outer]) == ["0 A 5", "5 rest 15", "20 B 5", "25 C 5", "30 D 5"]
}

test "a block with nothing in it earns no rest" {
  expect steps([hold("A", 5), resting(60, circuit("Empty", 2, [])), hold("B", 5)])
    == ["0 A 5", "5 B 5"]
}

test "the timeline agrees with a coach's stopwatch" (lines: List<Line>) {
  root = outline_of(lines)
  timeline = Timeline.of(root)
  expected = model.entries(root)
  expect timeline.seconds == expected.sum(entry => entry.seconds)
  expect timeline.steps.map(entry_of) == expected
}

fn entry_of(step: Step) -> model.Entry {
  bout = step.bout() else return model.Entry { seconds: step.seconds }
  work = bout.effort.work
  model.Entry { name: work.name, reps: work.reps, side: bout.effort.side, seconds: step.seconds }
}

test "each rest is the longest of those that are listed as due" (lines: List<Line>) {
  timeline = Timeline.of(outline_of(lines))
  for at, step in timeline.steps {
    longest = timeline.endings_at(at).map(ending => ending.seconds).max()
    expect longest == if step.activity is :rest { some(step.seconds) } else { none }
  }
}

test "each set and each round knows the second at which it starts" (lines: List<Line>) {
  var seen = List<unroll.Lap>()
  for step in Timeline.of(outline_of(lines)).steps {
    bout = step.bout() else continue
    expect bout.start == step.start
    expect bout.laps.all(lap => seen.has(lap) or lap.start == step.start)
    seen = bout.laps
  }
}

fn set_starts(timeline: Timeline) -> List<Int> {
  timeline.steps.filter(step => step.activity is :work(_)).map(step => step.start)
}

fn rests_in(timeline: Timeline) -> List<Int> {
  timeline.steps.filter(step => step.activity is :rest).map(step => step.seconds)
}

test "a round waits for what's left of its interval, unless it ends the workout" {
  root = cases.swings_then_plank()
  timeline = Timeline.of(root)
  expect set_starts(timeline) == [0, 60, 120, 180, 240, 300, 360, 420, 480, 540, 600]
  expect rests_in(timeline) == List.filled(10, 30)
  expect timeline.seconds == 660 and totals.work(timeline).seconds == 360

  quicker = Timeline.of(Block { ..root, pace: 20 })
  expect quicker.seconds == 660 and totals.work(quicker).seconds == 260
  expect Timeline.of(workout([root.children[0]])).seconds == 570
}

test "after a round that's too long, the next starts late and gets a full interval" {
  timeline = Timeline.of(cases.climb())
  expect set_starts(timeline) == [0, 60, 120, 180, 243] and timeline.seconds == 315
  expect Timeline.of(Block { ..cases.climb(), rest: 10 }).seconds == 329

  falling = Block { ..hold("A", 70), rounds: 3, ladder: outline.Ladder { seconds: -30 } }
  expect set_starts(Timeline.of(workout([on_clock(60, falling)]))) == [0, 70, 130]
}

test "a wait is one more rest, and only the longest is taken" {
  timeline = Timeline.of(workout([resting(45, cases.waves())]))
  expect rests_in(timeline) == [20, 20, 45, 20, 20] and timeline.seconds == 365
  expect Timeline.of(workout([resting(15, cases.waves())])).seconds == 340

  nested = Timeline.of(workout([on_clock(240, cases.waves())]))
  expect set_starts(nested)[3] == 240 and nested.seconds == 400
  expect Timeline.of(workout([on_clock(150, cases.waves())])).seconds == 340
}

test "a paired block does both sides in one interval, and a block in a pair has one a side" {
  snatch = on_clock(60, reps("Snatch", 5))
  paired = Timeline.of(workout([Block { ..snatch, rounds: 3, sides: :paired }]))
  expect set_starts(paired) == [0, 15, 60, 75, 120, 135] and paired.seconds == 150

  inside = Timeline.of(workout([Block { ..circuit("Pair", 3, [snatch]), sides: :paired }]))
  expect set_starts(inside) == [0, 60, 120, 180, 240, 300] and inside.seconds == 315
  expect inside.sets().map(bout => bout.effort.side.name)
    == ["left", "right", "left", "right", "left", "right"]
}

test "each turn has its own wait, and a round with no set takes no time" {
  timeline = Timeline.of(cases.three_in_turn())
  expect rests_in(timeline) == [30, 36, 20, 30, 36, 20, 30, 36, 20, 30, 36]
  expect timeline.seconds == 880
  expect Timeline.of(cases.three_in_turn(push_ups: 0)).seconds == 640
}

fn starts_on(timeline: Timeline, side: outline.Side) -> List<Int> {
  timeline.steps.filter(step => step.bout()?.effort.side == side).map(step => step.start)
}

test "where sides switch, each round has its own interval" {
  timeline = Timeline.of(cases.snatches_then_plank())
  expect starts_on(timeline, :left) == [0, 120, 240, 360, 480]
  expect starts_on(timeline, :right) == [60, 180, 300, 420, 540]
  expect rests_in(timeline) == List.filled(10, 45) and timeline.seconds == 660
}

test "where sides switch, each set or round has its own rest" {
  planks = Timeline.of(workout([cases.side_plank()]))
  expect starts_on(planks, :left) == [0, 80] and starts_on(planks, :right) == [40, 120]
  expect planks.seconds == 150
  expect Timeline.of(workout([cases.presses()])).seconds == 3 * 60 + 28
  expect Timeline.of(workout([cases.presses(is_pyramid: true)])).seconds == 3 * 60 + 4
  expect Timeline.of(workout([cases.clean_and_carry()])).seconds == 3 * 60
}

test "the outermost block that sets a side decides it" {
  planks = Timeline.of(workout([pair([cases.side_plank()])]))
  expect starts_on(planks, :left) == [0, 40, 80, 120]
  expect starts_on(planks, :right) == [160, 200, 240, 280] and planks.seconds == 5 * 60 + 10

  lunges = Block { ..reps("Lunge", 5), sides: :paired }
  expect Timeline.of(workout([switching(circuit("Sides", 2, [lunges]))])).seconds == 30
}

import ./helpers { Line, circuit, on_clock, outline_of, workout }
import ./outline { Amount, Block, Exercise }

fn exercise(amount: Amount, muscles: [Muscle], equipment: Equipment = :bodyweight) -> Block {
  Block { id: 0, name: "Move", kind: :exercise(Exercise { amount, muscles, equipment }) }
}

fn using(equipment: Equipment) -> Block { exercise(:seconds(10), [], equipment: equipment) }

test "each muscle group gets all of its sets, and none of the rest" {
  squat = exercise(:reps(10), [:quads, :glutes])
  bridge = exercise(:seconds(20), [:glutes, :core, :core])
  timeline = Timeline.of(workout([Block { ..circuit("Legs", 2, [squat, bridge]), rest: 15 }]))
  expect by_muscle(timeline) == [
    (Muscle.glutes, Load { sets: 4, reps: 20, seconds: 100 }),
    (Muscle.quads, Load { sets: 2, reps: 20, seconds: 60 }),
    (Muscle.core, Load { sets: 2, reps: 0, seconds: 40 }),
  ]
  expect work(timeline) == Load { sets: 4, reps: 20, seconds: 100 }
}

test "bodyweight between two uses of one kettlebell isn't a change" {
  timeline = Timeline.of(workout([
    using(:bodyweight), using(:kettlebell), using(:bodyweight), using(:kettlebell),
  ]))
  expect changes(timeline).is_empty()
  expect kit(timeline) == [Equipment.kettlebell]
}

test "changes are counted across rounds, with the rest that there is for each" {
  both = Block {
    ..circuit("Both", 2, [using(:band), using(:bodyweight), using(:barbell)]),
    round_rest: 45,
  }

  timeline = Timeline.of(workout([both]))
  expect changes(timeline) == [
    Change { start: 20, from: :band, to: :barbell, rest: 0 },
    Change { start: 75, from: :barbell, to: :band, rest: 45 },
    Change { start: 95, from: :band, to: :barbell, rest: 0 },
  ]
  expect kit(timeline) == [Equipment.band, Equipment.barbell]
}

test "the sides' totals are equal, and make up the whole with the two-sided work" (
  lines: List<Line>,
) {
  timeline = Timeline.of(outline_of(lines))
  expect on_side(timeline, :left) == on_side(timeline, :right)
  expect 2 * on_side(timeline, :left).seconds + on_side(timeline, :both).seconds
    == work(timeline).seconds
}

test "a wait is time in which to change equipment" {
  timeline = Timeline.of(workout([on_clock(25, using(:band)), using(:barbell)]))
  expect changes(timeline) == [Change { start: 25, from: :band, to: :barbell, rest: 15 }]
}

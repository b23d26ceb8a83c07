import ./cases
import ./helpers { circuit, hold, pair, reps, rotation, switching, workout }
import ./outline { Exercise, Ladder }

// Each set as text, such as "Squat 8 L".
fn sets(children: [Block]) -> List<Text> {
  unroll(workout(children)).map(bout => {
    work = bout.effort.work
    amount = if work.reps is some(count) { "{count}" } else { "{work.seconds}s" }
    side = match bout.effort.side {
      :both => ""
      :left => " L"
      :right => " R"
    }

    "{work.name} {amount}{side}"
  })
}

fn seconds(children: [Block]) -> List<Int> {
  unroll(workout(children)).map(bout => bout.effort.work.seconds)
}

test "rounds within rounds multiply" {
  inner = circuit("Inner", 2, [reps("B", 2)])
  expect sets([circuit("Outer", 2, [reps("A", 1), inner])])
    == ["A 1", "B 2", "B 2", "A 1", "B 2", "B 2"]
}

test "empty blocks and blocks of no rounds give nothing" {
  expect sets([circuit("A", 3, []), rotation("B", 3, []), circuit("C", 0, [reps("D", 1)])]) == []
}

test "a ladder climbs each round, and nested ladders add up" {
  inner = Block { ..reps("A", 5), rounds: 2, ladder: Ladder { reps: 1 } }
  outer = Block {
    ..circuit("Outer", 2, [inner, hold("B", 20)]),
    ladder: Ladder { reps: 10, seconds: 5 },
  }

  expect sets([outer]) == ["A 5", "A 6", "B 20s", "A 15", "A 16", "B 25s"]
}

test "a pyramid comes back down, with an odd or an even number of rounds" {
  pyramid = Block { ..reps("A", 2), ladder: Ladder { reps: 2, is_pyramid: true } }
  expect sets([Block { ..pyramid, rounds: 5 }]) == ["A 2", "A 4", "A 6", "A 4", "A 2"]
  expect sets([Block { ..pyramid, rounds: 4 }]) == ["A 2", "A 4", "A 4", "A 2"]
}

test "a ladder that goes down stops at one" {
  expect sets([Block { ..reps("A", 5), rounds: 4, ladder: Ladder { reps: -3 } }])
    == ["A 5", "A 2", "A 1", "A 1"]
}

test "an exercise can stay off the ladder" {
  steady = Block {
    ..reps("A", 5),
    kind: :exercise(Exercise { amount: :reps(5), follows_ladders: false }),
  }

  climbing = Block { ..circuit("Outer", 2, [steady, reps("B", 5)]), ladder: Ladder { reps: 2 } }
  expect sets([climbing]) == ["A 5", "B 5", "A 5", "B 7"]
}

test "both sides of a pair do each rung" {
  both = Block {
    ..circuit("Pair", 2, [reps("A", 4), hold("B", 9)]),
    sides: :paired,
    ladder: Ladder { reps: 2 },
  }

  expect sets([both])
    == ["A 4 L", "B 9s L", "A 4 R", "B 9s R", "A 6 L", "B 9s L", "A 6 R", "B 9s R"]
}

test "a pair inside a pair stays on the outer one's side" {
  inner = Block { ..reps("A", 4), rounds: 2, sides: :paired }
  expect sets([Block { ..circuit("Pair", 1, [inner]), sides: :paired }])
    == ["A 4 L", "A 4 L", "A 4 R", "A 4 R"]
}

test "a rotation carries on from one outer round to the next" {
  turns = rotation("Turns", 2, [reps("A", 1), reps("B", 1), reps("C", 1)])
  expect sets([circuit("Outer", 2, [turns])]) == ["A 1", "B 1", "C 1", "A 1"]
}

test "a rotation inside a rotation moves on only when it's reached" {
  inner = rotation("Inner", 1, [reps("B", 1), reps("C", 1)])
  expect sets([rotation("Outer", 4, [reps("A", 1), inner])]) == ["A 1", "B 1", "A 1", "C 1"]
}

test "pace passes down until a block sets its own, and a set's time rounds up" {
  quick = Block {
    ..circuit("Quick", 1, [reps("B", 5), Block { ..reps("C", 5), pace: 40 }]),
    pace: 15,
  }

  expect seconds([reps("A", 5), quick, reps("D", 5)]) == [15, 8, 20, 15]
}

test "where sides switch, a ladder climbs every second round" {
  expect sets([cases.presses()])
    == ["Press 4 L", "Press 4 R", "Press 6 L", "Press 6 R", "Press 8 L", "Press 8 R"]
  expect sets([cases.presses(is_pyramid: true)])
    == ["Press 4 L", "Press 4 R", "Press 6 L", "Press 6 R", "Press 4 L", "Press 4 R"]
}

test "where sides switch, each side takes its own turns, in the block or inside it" {
  cycle: List<Text> = ["Clean 5 L", "Clean 5 R", "Carry 30s L", "Carry 30s R"]
  expect sets([cases.clean_and_carry()]) == cycle + cycle

  one_turn = rotation("Turn", 1, cases.clean_and_carry().children)
  expect sets([switching(circuit("Sides", 4, [one_turn]))]) == cycle
  expect sets([circuit("Outer", 2, [switching(Block { ..one_turn, rounds: 2 })])]) == cycle
}

test "an odd number of rounds that switch sides gets one more, on the right" {
  expect sets([switching(reps("A", 4))]) == ["A 4 L", "A 4 R"]
  for is_pyramid in [false, true] {
    six = cases.presses(is_pyramid: is_pyramid)
    expect unroll(workout([Block { ..six, rounds: 5 }])) == unroll(workout([six]))
  }
}

test "inside a block that sets a side, neither switch has any effect" {
  inner = switching(Block { ..reps("A", 4), rounds: 3, ladder: Ladder { reps: 1 } })
  expected: List<Text> = ["A 4 L", "A 5 L", "A 6 L", "A 4 R", "A 5 R", "A 6 R"]
  expect sets([pair([inner])]) == expected
  expect sets([switching(circuit("Sides", 2, [inner]))]) == expected

  lunges = Block { ..reps("Lunge", 5), sides: :paired }
  expect sets([switching(circuit("Sides", 2, [lunges]))]) == ["Lunge 5 L", "Lunge 5 R"]
}

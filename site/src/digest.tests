import ./helpers { Line, circuit, hold, on_clock, outline_of, pair, reps, rotation, workout }
import ./model

fn tags_of_each(children: [Block]) -> List<Text> {
  root = workout(children)
  timeline = Timeline.of(root)
  first = root.children[0]
  ([first] + first.children).map(block => tags(block, :both, timeline).join(", "))
}

test "a ladder's tags give its direction, and its exercises give their range" {
  ladder = Ladder { reps: -1, seconds: 5, is_pyramid: true }
  pyramid = Block { ..circuit("Pyramid", 5, [reps("A", 3), hold("B", 20)]), ladder }
  expect tags_of_each([pyramid]) == ["5 rounds, −1 rep, +5 s, pyramid", "1–3 reps", "20–30 s"]
}

test "an exercise whose turn never comes says so" {
  expect tags_of_each([rotation("Turns", 1, [reps("A", 3), reps("B", 3)])])
    == ["alternating", "3 reps", "not reached"]
}

test "an interval is a block's second tag, whatever the first is" {
  inside = [reps("A", 3)]
  for (block, expected) in [
    (circuit("Plain", 1, inside), "every 1:00"),
    (pair(inside), "each side, every 1:00"),
    (Block { ..pair(inside), kind: :rotation }, "alternating, every 1:00, each side"),
    (Block { ..pair(inside), rounds: 2 }, "2 rounds, every 1:00, each side"),
    (Block { ..pair(inside), rounds: 0 }, "left out, every 1:00"),
    (pair([]), "empty, every 1:00"),
    (Block { ..reps("A", 3), sides: :paired }, "3 reps, every 1:00, each side"),
  ] {
    expect tags_of_each([on_clock(60, block)])[0] == expected
  }

  unreached = on_clock(60, Block { ..reps("B", 3), sides: :paired })
  expect tags_of_each([rotation("Turns", 1, [reps("A", 3), unreached])])[2]
    == "not reached, every 1:00"
}

test "a long ladder is listed by its start and its end" {
  timeline =
    Timeline.of(workout([Block { ..reps("A", 1), rounds: 17, ladder: Ladder { reps: 1 } }]))
  expect amounts(timeline, 1, :together)
    == "1, 2, 3, 4, 5, 6, 7, 8, 9, 10, 11, 12, 13, 14, 15, …, 17 reps"
}

test "a card counts a block's rounds only if some of it is done" (lines: List<Line>) {
  root = outline_of(lines)
  done = Timeline.of(root).blocks_done()
  for section in root.children {
    expect count(section, done.has(section.id)) == match model.rounds_done(root, section) {
      0 if section.rounds > 0 and section.children.is_empty() => "empty"
      0 => "left out"
      rounds => "× {rounds}"
    }
  }
}

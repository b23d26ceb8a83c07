import ./helpers { Line, circuit, hold, outline_of, reps, workout }
import ./model
import ./outline { Ladder, Rounds }
import ./totals

// A block whose rounds take a minute each.
fn minutes(name: Str, rounds: Rounds, priority: Priority?) -> Block {
  Block { ..hold(name, 60), rounds, priority }
}

fn rounds_kept(children: [Block], limit: Int) -> List<Int> {
  to_fit(workout(children), limit).root.children.map(child => Int(child.rounds))
}

test "a workout that fits to the second is left alone" {
  expect rounds_kept([minutes("A", 3, :low)], 180) == [3]
  expect rounds_kept([minutes("A", 3, :low)], 179) == [2]
}

test "each priority is used up before the next is touched" {
  blocks = [minutes("A", 3, :normal), minutes("B", 3, :low), minutes("C", 3, :high)]
  expect rounds_kept(blocks, 8 * 60) == [3, 2, 3]
  expect rounds_kept(blocks, 6 * 60) == [2, 1, 3]
  expect rounds_kept(blocks, 4 * 60) == [1, 1, 2]
  expect rounds_kept(blocks, 3 * 60 - 1) fails OutOfReach { shortest: 180 }
}

test "equal priorities share the cuts, and a tie goes against the later block" {
  expect rounds_kept([minutes("A", 8, none), minutes("B", 4, none)], 6 * 60) == [4, 2]
  expect rounds_kept([minutes("A", 4, none), minutes("B", 4, none)], 7 * 60) == [4, 3]
}

test "a block is left out only after its equals have been trimmed" {
  optional = Block { ..minutes("B", 1, none), fewest_rounds: 0 }
  expect rounds_kept([minutes("A", 3, none), optional], 2 * 60) == [1, 1]
  expect rounds_kept([minutes("A", 3, none), optional], 60) == [1, 0]
}

test "a priority passes down the outline" {
  finisher = Block { ..circuit("Finisher", 1, [minutes("A", 3, none)]), priority: :low }
  short = to_fit(workout([finisher, minutes("B", 3, none)]), 4 * 60).root
  expect short.children[0].children[0].rounds == 1 and short.children[1].rounds == 3
}

test "time that a big cut frees is given back" {
  long = Block { ..hold("Long", 600), rounds: 2, priority: :high }
  expect rounds_kept([long, minutes("Short", 4, :low)], 13 * 60) == [1, 3]
}

test "spare time goes to the higher priority first" {
  long = Block { ..hold("Long", 600), rounds: 2, priority: :high }
  expect rounds_kept([long, minutes("A", 4, :low), minutes("B", 4, :normal)], 14 * 60) == [1, 1, 3]
}

test "a protected warm-up stays, even if the workout then can't fit" {
  blocks = [minutes("Warm-up", 5, :protected), minutes("Main", 5, :high)]
  expect rounds_kept(blocks, 6 * 60) == [5, 1]
  expect rounds_kept(blocks, 5 * 60) fails OutOfReach { shortest: 360 }
}

test "a pair loses both sides of a rung together" {
  pair = Block { ..reps("Lunge", 4), rounds: 3, is_paired: true, ladder: Ladder { reps: 2 } }

  // There would be time for the left side of the third rung.
  timeline = to_fit(workout([pair]), 84).timeline
  expect totals.on_side(timeline, :left).reps == 10 and totals.on_side(timeline, :right).reps == 10
}

test "a workout is never trimmed away to nothing" {
  optional = Block { ..minutes("A", 2, :low), fewest_rounds: 0 }
  expect rounds_kept([optional], 30) fails OutOfReach { shortest: 60 }
}

type Percent = Int where 0 <= it <= 100

test "a short version fits, wastes no round and keeps the rules" (
  lines: List<Line>,
  share: Percent,
) {
  root = outline_of(lines)
  full = Timeline.of(root)
  asked = full.seconds * share / 100
  var limit = asked
  _ = to_fit(root, asked) catch refusal { limit = refusal.shortest }
  expect asked <= limit <= full.seconds

  // The shortest time that a refusal names can always be had.
  short = to_fit(root, limit)
  expect short.timeline.seconds == model.entries(short.root).sum(entry => entry.seconds)
  expect (short.timeline.seconds == 0) == (full.seconds == 0)
  expect totals.protected(short.timeline) == totals.protected(full)
  expect totals.on_side(short.timeline, :left) == totals.on_side(short.timeline, :right)

  kept = rounds_by_id(short.root)
  for knob in knobs_of(root) {
    if kept[knob.id] == knob.written { continue }
    var plan = copy kept
    plan[knob.id] += 1
    seconds = Timeline.of(trim.apply(root, plan)).seconds
    expect seconds > limit or seconds == 0
  }
}

fn rounds_by_id(block: Block) -> trim.Plan {
  var plan = Map.of([block], it => (it.id, Int(it.rounds)))
  for child in block.children {
    for id, rounds in rounds_by_id(child) { plan[id] = rounds }
  }

  plan
}

import ./cases
import ./cutting { OutOfReach }
import ./helpers {
  Line, circuit, hold, on_clock, outline_of, pair, reps, rotation, single_turns, switching, workout,
}
import ./inheritance
import ./model
import ./outline { Ladder, Rounds, SideChoice }
import ./totals

// A block whose rounds take a minute each.
fn minutes(name: Str, rounds: Rounds, priority: Priority?) -> Block {
  Block { ..hold(name, 60), rounds, priority }
}

fn rounds_kept(children: [Block], limit: Int) -> List<Int> {
  to_fit(workout(children), limit).root.children.map(child => Int(child.rounds))
}

test "a workout that fits to the second is left alone" {
  expect rounds_kept([minutes("A", 3, :low)], 180) == [3]
  expect rounds_kept([minutes("A", 3, :low)], 179) == [2]
}

test "each priority is used up before the next is touched" {
  blocks = [minutes("A", 3, :normal), minutes("B", 3, :low), minutes("C", 3, :high)]
  expect rounds_kept(blocks, 8 * 60) == [3, 2, 3]
  expect rounds_kept(blocks, 6 * 60) == [2, 1, 3]
  expect rounds_kept(blocks, 4 * 60) == [1, 1, 2]
  expect rounds_kept(blocks, 3 * 60 - 1) fails OutOfReach { shortest: 180 }
}

test "equal priorities share the cuts, and a tie goes against the later block" {
  expect rounds_kept([minutes("A", 8, none), minutes("B", 4, none)], 6 * 60) == [4, 2]
  expect rounds_kept([minutes("A", 4, none), minutes("B", 4, none)], 7 * 60) == [4, 3]
}

test "a block is left out only after its equals have been trimmed" {
  optional = Block { ..minutes("B", 1, none), fewest_rounds: 0 }
  expect rounds_kept([minutes("A", 3, none), optional], 2 * 60) == [1, 1]
  expect rounds_kept([minutes("A", 3, none), optional], 60) == [1, 0]
}

test "a priority passes down the outline" {
  finisher = Block { ..circuit("Finisher", 1, [minutes("A", 3, none)]), priority: :low }
  short = to_fit(workout([finisher, minutes("B", 3, none)]), 4 * 60).root
  expect short.children[0].children[0].rounds == 1 and short.children[1].rounds == 3
}

test "a priority passes down through blocks that set none, until one sets its own" {
  inner = circuit("Inner", 1, [minutes("A", 3, none), minutes("B", 3, :normal)])
  outer = Block { ..circuit("Outer", 1, [circuit("Middle", 1, [inner])]), priority: :low }
  kept = rounds_by_id(to_fit(workout([outer, minutes("C", 3, none)]), 7 * 60).root)
  expect (kept[4], kept[5], kept[6]) == (1, 3, 3)
}

test "time that a big cut frees is given back" {
  long = Block { ..hold("Long", 600), rounds: 2, priority: :high }
  expect rounds_kept([long, minutes("Short", 4, :low)], 13 * 60) == [1, 3]
}

test "spare time goes to the higher priority first" {
  long = Block { ..hold("Long", 600), rounds: 2, priority: :high }
  expect rounds_kept([long, minutes("A", 4, :low), minutes("B", 4, :normal)], 14 * 60) == [1, 1, 3]
}

test "a protected warm-up stays, even if the workout then can't fit" {
  blocks = [minutes("Warm-up", 5, :protected), minutes("Main", 5, :high)]
  expect rounds_kept(blocks, 6 * 60) == [5, 1]
  expect rounds_kept(blocks, 5 * 60) fails OutOfReach { shortest: 360 }
}

test "a pair loses both sides of a rung together" {
  pair = Block { ..reps("Lunge", 4), rounds: 3, sides: :paired, ladder: Ladder { reps: 2 } }

  // There would be time for the left side of the third rung.
  timeline = to_fit(workout([pair]), 84).timeline
  expect totals.on_side(timeline, :left).reps == 10 and totals.on_side(timeline, :right).reps == 10
}

test "an alternating block's minimum is rounded up to a whole cycle" {
  turns = rotation("Turns", 7, [hold("Push", 60), hold("Pull", 60), hold("Legs", 60)])
  at_least_four = Block { ..turns, fewest_rounds: 4 }
  expect rounds_kept([at_least_four], 7 * 60) == [7]
  expect rounds_kept([at_least_four], 6 * 60) == [6]
  expect rounds_kept([at_least_four], 5 * 60) fails OutOfReach { shortest: 360 }
  expect rounds_kept([turns], 5 * 60) == [3]
  expect to_fit(workout([turns]), 5 * 60).timeline.seconds == 180
}

// Two exercises take turns, for a minute each.
fn two_in_turn(rounds: Rounds, priority: Priority?) -> Block {
  Block { ..rotation("Turns", rounds, [hold("A", 60), hold("B", 60)]), priority }
}

test "among equals, an alternating block is judged by what it keeps after a whole cycle" {
  blocks = [minutes("C", 4, none), two_in_turn(4, none)]
  expect rounds_kept(blocks, 7 * 60) == [3, 4]
  expect rounds_kept(blocks, 4 * 60) == [2, 2]
}

test "spare time comes back by whole cycles, and a last part of one comes after them" {
  blocks = [Block { ..hold("Long", 600), rounds: 2, priority: :high }, two_in_turn(5, :low)]
  expect rounds_kept(blocks, 13 * 60) == [1, 2]
  expect rounds_kept(blocks, 14 * 60) == [1, 4]
  expect rounds_kept(blocks, 15 * 60) == [1, 5]
}

test "when everything may be left out, an alternating block that stays has a whole cycle" {
  blocks = [two_in_turn(6, :low), hold("Long", 600)].map(it => Block { ..it, fewest_rounds: 0 })
  expect rounds_kept(blocks, 3 * 60) == [2, 0]
  expect rounds_kept(blocks, 60) fails OutOfReach { shortest: 120 }
}

test "a workout is never trimmed away to nothing" {
  optional = Block { ..minutes("A", 2, :low), fewest_rounds: 0 }
  expect rounds_kept([optional], 30) fails OutOfReach { shortest: 60 }
}

test "when everything may be left out, what's left is the most important block that fits" {
  blocks = [
    Block { ..hold("Short", 30), priority: :low, fewest_rounds: 0 },
    Block { ..hold("Middling", 90), priority: :normal, fewest_rounds: 0 },
    Block { ..hold("Long", 600), priority: :high, fewest_rounds: 0 },
  ]

  expect rounds_kept(blocks, 600) == [0, 0, 1]
  expect rounds_kept(blocks, 120) == [1, 1, 0]
  expect rounds_kept(blocks, 90) == [0, 1, 0]
  expect rounds_kept(blocks, 89) == [1, 0, 0]
  expect rounds_kept(blocks, 29) fails OutOfReach { shortest: 30 }
}

test "a cut that makes a workout longer doesn't hide a version that fits" {
  // With two turns a round, this is A 3, B 10, C 3 and A 3 s. With one, it's A 3 and B 70 s.
  turns = single_turns("Turns", 2, [reps("A", 1), hold("B", 10), reps("C", 1)])
  climb = Block {
    ..circuit("Climb", 2, [Block { ..turns, priority: :low }]),
    ladder: Ladder { seconds: 60 },
    fewest_rounds: 2,
  }

  blocks = [climb, Block { ..hold("D", 20), rounds: 2 }]
  expect to_fit(workout(blocks), 39).timeline.seconds == 39
  expect rounds_kept(blocks, 38) fails OutOfReach { shortest: 39 }
}

test "an optional exercise can be all that's left, if its turn comes first" {
  optional = Block { ..hold("A", 3), priority: :low, fewest_rounds: 0 }
  turns = Block { ..single_turns("Turns", 2, [optional, hold("B", 5)]), fewest_rounds: 0 }
  expect refusal_for(workout([turns]), 2) == 3

  // In a whole cycle, B's turn comes too.
  cycle = Block { ..rotation("Cycle", 2, [optional, hold("B", 5)]), fewest_rounds: 0 }
  expect refusal_for(workout([cycle]), 2) == 5
}

test "a cut that a wait fills isn't kept, even if the rounds on the way back would run over" {
  // With one or three turns, each round of Main fits its interval. With two, C and D share one.
  turns = single_turns("Turns", 3, [hold("A", 10), hold("B", 10), hold("C", 70), hold("D", 70)])
  main = on_clock(120, circuit("Main", 2, [Block { ..turns, priority: :low }]))
  short = to_fit(workout([Block { ..main, fewest_rounds: 2 }, minutes("E", 2, none)]), 300)
  expect short.timeline.seconds == 300 and short.root.children[0].children[0].rounds == 3
}

test "a cut inside a round on the clock is kept where it does save time" {
  curl = Block { ..hold("Curl", 20), rounds: 3, priority: :low }
  root = workout([on_clock(120, circuit("Main", 6, [hold("Squat", 30), curl]))])

  // The last round has no wait to grow.
  short = to_fit(root, 670)
  expect short.timeline.seconds == 670 and short.root.children[0].children[1].rounds == 2
}

test "a block that switches sides loses a left round and a right one together" {
  blocks = cases.snatches_then_plank().children
  expect rounds_kept(blocks, 7 * 60) == [6, 1]

  // There would be time for a seventh round, on the left.
  expect rounds_kept(blocks, 8 * 60) == [6, 1]
  expect rounds_kept(blocks, 9 * 60) == [8, 1]
}

test "the minimum of a block that switches sides covers both sides" {
  sides = switching(minutes("A", 8, none))
  expect rounds_kept([sides], 60) fails OutOfReach { shortest: 120 }
  expect rounds_kept([Block { ..sides, fewest_rounds: 3 }], 3 * 60) fails OutOfReach {
    shortest: 240,
  }

  expect rounds_kept([Block { ..sides, fewest_rounds: 0 }, minutes("B", 1, none)], 2 * 60) == [0, 1]
}

test "an alternating block that switches sides keeps each child on each side" {
  expect rounds_kept([cases.clean_and_carry()], 179) == [4]
  expect rounds_kept([cases.clean_and_carry()], 89) fails OutOfReach { shortest: 90 }
}

test "an odd number of rounds leaves the sides equal, whether or not it may be trimmed" {
  for (priority, seconds_a_side) in [(Priority.low, 120), (:high, 180), (:protected, 180)] {
    root = workout([switching(minutes("A", 5, priority)), minutes("B", 3, :normal)])
    timeline = to_fit(root, 7 * 60).timeline
    expect totals.on_side(timeline, :left).seconds == seconds_a_side
    expect totals.on_side(timeline, :right).seconds == seconds_a_side
  }
}

test "an odd number of rounds that switch sides shares the cuts as the next even number does" {
  for limit in 3..=10 {
    short = [5, 6].map(rounds => {
      to_fit(workout([switching(minutes("A", rounds, none)), minutes("B", 4, none)]), limit * 60)
    })

    expect short[0].timeline == short[1].timeline
  }
}

test "inside a block that sets a side, one that would switch loses a round at a time" {
  inner = circuit("Between", 1, [switching(minutes("A", 4, :low))])
  for outer in [pair([inner]), switching(circuit("Sides", 2, [inner]))] {
    expect rounds_by_id(to_fit(workout([outer]), 6 * 60).root)[3] == 3
  }
}

// The duration that the refusal names, or none if there's no refusal.
fn refusal_for(root: Block, limit: Int) -> Int? {
  _ = to_fit(root, limit) catch refusal { return refusal.shortest }
  none
}

// These have few enough versions to try them all.
type FewLines = List<Line> where it.size <= 7

test "a refusal names a real version, and the shortest of all unless a block alternates" (
  lines: FewLines,
) {
  root = outline_of(lines)
  lengths = model.versions(root).map(model.seconds)
  least = lengths.filter(seconds => seconds > 0).min() else return
  shortest = refusal_for(root, least - 1) else panic("no version is that short")
  expect lengths.has(shortest) and refusal_for(root, shortest) is none

  // The first version has every block at its minimum.
  expect least <= shortest and (shortest <= lengths[0] or lengths[0] == 0)

  // Turns can fall in too many ways for the search to try them all.
  if not alternates(root) { expect shortest == least }
}

fn alternates(block: Block) -> Bool {
  (block.kind == :rotation and block.children.size > 1) or block.children.any(it => alternates(it))
}

type Percent = Int where 0 <= it <= 100

test "a short version fits, wastes no round and keeps the rules" (
  lines: List<Line>,
  share: Percent,
) {
  root = outline_of(lines)
  full = Timeline.of(root)
  asked = full.seconds * share / 100
  var limit = asked
  _ = to_fit(root, asked) catch refusal { limit = refusal.shortest }
  expect asked <= limit <= full.seconds

  // The shortest time that a refusal names can always be had.
  short = to_fit(root, limit)
  expect short.timeline.seconds == model.entries(short.root).sum(entry => entry.seconds)
  expect (short.timeline.seconds == 0) == (full.seconds == 0)
  expect totals.protected(short.timeline) == totals.protected(full)
  expect totals.on_side(short.timeline, :left) == totals.on_side(short.timeline, :right)

  kept = rounds_by_id(short.root)
  for knob in knobs_of(root) {
    if kept[knob.id] == knob.written { continue }

    // In a rotation, one more round brings the rest of its cycle with it.
    var plan = copy kept
    plan[knob.id] += 1
    seconds = Timeline.of(trim.apply(root, plan)).seconds
    expect seconds > limit or seconds == 0
  }
}

test "on the clock, no block stays cut if it could have more rounds in no more time" (
  lines: List<Line>,
  share: Percent,
) {
  inside = outline_of(lines).children
  root = workout([on_clock(300, circuit("Main", 2, inside)), minutes("Last", 9, :high)])
  asked = model.seconds(root) * share / 100
  short = to_fit(root, refusal_for(root, asked) else asked)
  kept = rounds_by_id(short.root)
  for id, written in rounds_by_id(root) {
    for rounds in kept[id] + 1..=written {
      var plan = copy kept
      plan[id] = rounds
      expect model.seconds(trim.apply(root, plan)) > short.timeline.seconds
    }
  }
}

type Several = Int where 0 <= it <= 5

test "an alternating block keeps the most whole cycles that fit, whatever its numbers" (
  rounds: Rounds,
  fewest_rounds: Rounds,
  others: Several,
  left_out: Several,
  session: Rounds,
  switches_sides: Bool,
) {
  sides = if switches_sides { SideChoice.switching } else { :together }
  children = List.filled(others + 1, hold("A", 60)) + List.filled(left_out, minutes("B", 0, none))
  root = workout([Block { ..rotation("Turns", rounds, children), fewest_rounds, sides }])
  allowed = model.versions(root).filter(it => model.seconds(it) > 0)
  if allowed.last_where(it => model.seconds(it) <= session * 60) is some(best) {
    expect to_fit(root, session * 60).root == best
  } else {
    expect refusal_for(root, session * 60) == allowed.map(model.seconds).min()
  }
}

test "a block is trimmed at the priority that its settings show" (lines: List<Line>) {
  root = outline_of(lines)
  priorities = model.priorities(root)
  for knob in knobs_of(root) {
    expect priorities.has((knob.id, knob.priority))
    expect inheritance.priority(edits.path_to(root, knob.id)).value == knob.priority
  }
}

test "no block loses a round while trimming the lower priorities would do" (
  lines: List<Line>,
  spared: Priority,
  slack: Percent,
) {
  root = outline_of(lines)
  priorities = model.priorities(root)
  lower = priorities.filter(((_, priority)) => Int(priority) < Int(spared))
  enough = model.seconds(trim.apply(root, Map.of(lower, ((id, _)) => (id, 0))))
  if enough == 0 { return }

  (written, kept) = (rounds_by_id(root), rounds_by_id(to_fit(root, enough + slack).root))
  for (id, priority) in priorities {
    if Int(priority) >= Int(spared) { expect kept[id] == written[id] }
  }
}

fn rounds_by_id(block: Block) -> trim.Plan {
  var plan = Map.of([block], it => (it.id, Int(it.rounds)))
  for child in block.children {
    for id, rounds in rounds_by_id(child) { plan[id] = rounds }
  }

  plan
}

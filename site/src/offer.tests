import ./helpers { Line, circuit, hold, outline_of, rotation, workout }
import ./limits
import ./model
import ./outline { Ladder, Priority }

test "the first suggestion is a round two thirds, or else the shortest that's possible" {
  expect first_minutes(workout([Block { ..hold("A", 120), rounds: 16 }])) == 20
  expect first_minutes(workout([Block { ..hold("A", 60), rounds: 9 }])) == 6
  expect first_minutes(workout([Block { ..hold("A", 125), rounds: 16, fewest_rounds: 14 }])) == 30
}

test "a workout that takes exactly the session fits already" {
  root = workout([Block { ..hold("A", 60), rounds: 5 }])
  expect Offer.of(root, 5) is :fits_already
  expect Offer.of(root, 4) is :shorter(_)
}

test "the length that a refusal suggests is accepted, and the result can go on a card" (
  lines: List<Line>,
) {
  root = outline_of(lines)
  minutes = if Offer.of(root, 1) is :out_of_reach(shortest) { minutes_for(shortest) } else { 1 }
  offer = Offer.of(root, minutes)
  expect offer is not :out_of_reach(_)
  if offer is :shorter(short) and limits.problem(root) is none {
    expect limits.problem(short.root) is none
  }
}

type FewMinutes = Int where 1 <= it <= 10

test "a block is said to keep rounds only if the short version does some of it" (
  lines: List<Line>,
  minutes: FewMinutes,
) {
  root = outline_of(lines)
  offer = Offer.of(root, minutes)
  :shorter(short) = offer else return
  for cut in offer.cuts(root) {
    block = edits.find(short.root, cut.id) else panic("trimming keeps every block")
    expect cut.done == model.rounds_done(short.root, block)
  }
}

test "an offer names just what the shortest session no longer does" (lines: List<Line>) {
  root = outline_of(lines)
  minutes = if Offer.of(root, 1) is :out_of_reach(shortest) { minutes_for(shortest) } else { 1 }
  offer = Offer.of(root, minutes)
  still_done = model.exercises_done(if offer is :shorter(short) { short.root } else { root })
  expect offer.no_longer_done(root)
    == model.exercises_done(root).filter(name => not still_done.has(name))
}

test "each name that's lost is given once, in outline order" {
  // The first Dip has no set to lose, and Swing is done before Pull. A block's name isn't an
  // exercise's, so the one called Push doesn't keep that in.
  main = circuit("Push", 1, [Block { ..hold("Dip", 60), rounds: 0 }, hold("Run", 60)])
  turns = rotation("Turns", 1, [hold("Push", 60), hold("Pull", 60), hold("Never reached", 60)])
  extra = circuit("Extra", 2, [turns, hold("Swing", 60), hold("Dip", 60), hold("Push", 60)])
  root = workout([main, Block { ..extra, fewest_rounds: 0 }])
  expect Offer.of(root, 1).no_longer_done(root) == ["Push", "Pull", "Swing", "Dip"]
}

type Few = Int where 0 <= it <= 2
type Shape = circuit | rotation

// The settings of one block in a small nest. Each may have rounds to spare.
data Part { shape: Shape, spare: Few, is_optional: Bool, minutes: Few, priority: Priority? }

fn nest(part: Part, children: [Block]) -> Block {
  rounds = part.spare + 1
  block = if children.is_empty() {
    Block { ..hold("Hold", 90 + 120 * part.minutes), rounds }
  } else {
    Block {
      ..if part.shape == :rotation {
        rotation("Turns", rounds, children)
      } else {
        circuit("Circuit", rounds, children)
      },
      ladder: Ladder { seconds: 60 * (part.minutes - 1) },
    }
  }

  Block { ..block, fewest_rounds: if part.is_optional { 0 } else { 1 }, priority: part.priority }
}

test "\"as far as you allow\" is said only of the very shortest version" (
  outer: Part,
  inner: Part,
  first: Part,
  second: Part,
) {
  root = workout([nest(outer, [nest(inner, [nest(first, []), nest(second, [])])])])
  :out_of_reach(shortest) = Offer.of(root, 1) else return
  if refusal_text(root, shortest).contains("as far as you allow") {
    expect model.versions(root).map(model.seconds).filter(it => it > 0).min() == shortest
  }
}

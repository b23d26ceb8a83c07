import ./helpers { Line, hold, outline_of, workout }
import ./limits
import ./model

test "the first suggestion is a round two thirds, or else the shortest that's possible" {
  expect first_minutes(workout([Block { ..hold("A", 120), rounds: 16 }])) == 20
  expect first_minutes(workout([Block { ..hold("A", 60), rounds: 9 }])) == 6
  expect first_minutes(workout([Block { ..hold("A", 125), rounds: 16, fewest_rounds: 14 }])) == 30
}

test "a workout that takes exactly the session fits already" {
  root = workout([Block { ..hold("A", 60), rounds: 5 }])
  expect Offer.of(root, 5) is :fits_already
  expect Offer.of(root, 4) is :shorter(_)
}

test "the length that a refusal suggests is accepted, and the result can go on a card" (
  lines: List<Line>,
) {
  root = outline_of(lines)
  minutes = if Offer.of(root, 1) is :out_of_reach(shortest) { minutes_for(shortest) } else { 1 }
  offer = Offer.of(root, minutes)
  expect offer is not :out_of_reach(_)
  if offer is :shorter(short) and limits.problem(root) is none {
    expect limits.problem(short.root) is none
  }
}

type FewMinutes = Int where 1 <= it <= 10

test "a block is said to keep rounds only if the short version does some of it" (
  lines: List<Line>,
  minutes: FewMinutes,
) {
  root = outline_of(lines)
  offer = Offer.of(root, minutes)
  :shorter(short) = offer else return
  for knob in offer.knobs(root) {
    block = edits.find(short.root, knob.id) else panic("trimming keeps every block")
    expect knob.kept == model.rounds_done(short.root, block)
  }
}

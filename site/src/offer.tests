import ./helpers { Line, hold, outline_of, workout }
import ./limits

test "the first suggestion is a round two thirds, or else the shortest that's possible" {
  expect first_minutes(workout([Block { ..hold("A", 120), rounds: 16 }])) == 20
  expect first_minutes(workout([Block { ..hold("A", 60), rounds: 9 }])) == 6
  expect first_minutes(workout([Block { ..hold("A", 125), rounds: 16, fewest_rounds: 14 }])) == 30
}

test "a workout that takes exactly the session fits already" {
  root = workout([Block { ..hold("A", 60), rounds: 5 }])
  expect Offer.of(root, 5) is :fits_already
  expect Offer.of(root, 4) is :shorter(_)
}

test "the length that a refusal suggests is accepted, and the result can go on a card" (
  lines: List<Line>,
) {
  root = outline_of(lines)
  minutes = if Offer.of(root, 1) is :out_of_reach(shortest) { minutes_for(shortest) } else { 1 }
  offer = Offer.of(root, minutes)
  expect offer is not :out_of_reach(_)
  if offer is :shorter(short) and limits.problem(root) is none {
    expect limits.problem(short.root) is none
  }
}

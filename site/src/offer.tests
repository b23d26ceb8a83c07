import ./helpers { hold, workout }

test "the first suggestion is a round two thirds, or else the shortest that's possible" {
  expect first_minutes(workout([Block { ..hold("A", 120), rounds: 16 }])) == 20
  expect first_minutes(workout([Block { ..hold("A", 60), rounds: 9 }])) == 6
  expect first_minutes(workout([Block { ..hold("A", 125), rounds: 16, fewest_rounds: 14 }])) == 30
}

test "a workout that takes exactly the session fits already" {
  root = workout([Block { ..hold("A", 60), rounds: 5 }])
  expect Offer.of(root, 5) is :fits_already
  expect Offer.of(root, 4) is :shorter(_)
}

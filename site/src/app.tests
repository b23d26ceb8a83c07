import test_tabs { css, open_tab }

with test_tabs

test "the catalog starts with four samples, and says how long each takes" {
  tab = open_tab("/")
  expect tab.texts(css(".workout-card h2"))
    == ["Kettlebell Ladders", "Hotel Room Pyramid", "Heavy Supersets", "Twenty On, Ten Off"]

  // The last has two warm-up rounds of 40 + 5 + 10 + 20 s, four waves of 4 × 20 + 3 × 10 + 60 s,
  // and a cool-down of 30 + 5 + 30 + 5 + 60 s.
  expect tab.texts(css(".workout-card:nth-child(4) .hub strong")) == ["16:00"]
  expect tab.texts(css(".workout-card:nth-child(4) .hub small")) == ["23 sets"]
  expect tab.count(css(".workout-card:nth-child(4) path.set")) == 23
  expect tab.texts(css(".workout-card:nth-child(4) .count")) == ["× 2", "× 4", "× 1"]
  expect tab.texts(css(".workout-card:nth-child(4) .kit")) == ["No equipment"]
  expect tab.texts(css(".workout-card:nth-child(1) .kit")) == ["Kettlebell, Pull-up bar, Jump rope"]
}

test "a card opens its workout, and Back returns to the catalog" {
  tab = open_tab("/")
  tab.click("Heavy Supersets")
  expect tab.texts(css("h1")) == ["Heavy Supersets"]
  tab.back()
  expect tab.count(css(".workout-card")) == 4
  tab.visit("/?card=99")
  expect tab.is_visible("That workout isn't in this browser's catalog.")
}

test "clicking and typing at random breaks nothing" {
  set_time_limit(12m)
  for address in ["/", "/?card=1", "/?card=4"] {
    tab = open_tab(address)
    tab.run_random_steps(60)
    tab.close()
  }
}

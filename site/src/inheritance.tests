import ./helpers { circuit, pair, switching }

test "the nearest setting is inherited, but the outermost protection overrides a nearer priority" {
  outer = Block { ..circuit("Outer", 1, []), pace: 10, rest: 20, priority: :high }
  inner = Block { ..circuit("Inner", 1, []), pace: 15, rest: 0, priority: :low }
  plain = circuit("Plain", 1, [])
  expect pace([outer, inner, plain]) == Inherited<Pace> { value: 15, from: "Inner" }
  expect rest([outer, inner, plain]) == Inherited<Rest> { value: 0, from: "Inner" }
  expect priority([outer, inner, plain]).value == :low
  expect priority([Block { ..outer, priority: :protected }, inner]).from == "Outer"
  expect priority([plain]).value == :normal
}

test "the outermost block that sets a side decides it" {
  plain = circuit("Plain", 1, [])
  turns = switching(circuit("Turns", 2, []))
  expect side([plain]) == Inherited<Side> { value: :both } and side_choice([plain]) == :together
  expect side([plain, turns, pair([])]) == Inherited<Side> { value: :left, from: "Turns" }
  expect side_choice([plain, turns, pair([])]) == :switching
  expect side_choice([pair([]), turns]) == :paired
}

import ./helpers { circuit, hold, switching, workout }

test "each round has an arc that spans its sets, and the rests are gaps" {
  inner = circuit("Inner", 1, [hold("B", 20)])
  outer = Block { ..circuit("Outer", 2, [hold("A", 10), inner]), rest: 5, round_rest: 30 }
  rings = Rings.of(Timeline.of(workout([outer])))
  spans = rings.arcs.map(arc => (arc.ring, arc.is_set, arc.start, arc.end))
  expect spans == [
    (0, false, 0, 35), (1, true, 0, 10), (1, false, 15, 35), (2, true, 15, 35),
    (0, false, 65, 100), (1, true, 65, 75), (1, false, 80, 100), (2, true, 80, 100),
  ]
}

test "time runs clockwise from the top" {
  rings = Rings.of(Timeline.of(workout([hold("A", 10), hold("B", 30)])))
  expect rings.path(rings.arcs[0])
    == "M0.61 -97.00 A97.00 97.00 0 0 1 97.00 -0.61 L45.00 -0.28 A45.00 45.00 0 0 0 0.28 -45.00Z"
  expect rings.path(rings.arcs[1])
    == "M97.00 0.61 A97.00 97.00 0 1 1 -0.61 -97.00 L-0.28 -45.00 A45.00 45.00 0 1 0 45.00 0.28Z"
}

test "the left side is drawn inside the right" {
  rings = Rings.of(Timeline.of(workout([Block { ..hold("A", 10), sides: :paired }])))
  [left, right] = rings.arcs.map(arc => rings.path(arc)) else panic("a pair has two sets")
  expect left.contains("A45.00") and left.contains("A71.00")
  expect right.contains("A71.00") and right.contains("A97.00")
}

test "where sides switch, each round has its own arc, and its sets are drawn on their side" {
  rings = Rings.of(Timeline.of(workout([switching(circuit("Sides", 2, [hold("A", 10)]))])))
  expect rings.arcs.map(arc => (arc.is_set, arc.start, arc.side))
    == [(false, 0, :both), (true, 0, :left), (false, 10, :both), (true, 10, :right)]
}

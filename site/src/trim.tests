import ./helpers { circuit, reps, rotation, workout }

// A plan that asks for every block to be left out.
fn ruthless() -> Plan { Map.of([0, 1, 2, 3, 4], id => (id, 0)) }

test "a plan can't go below a block's minimum, or above what was written" {
  root = workout([Block { ..reps("A", 5), rounds: 5, fewest_rounds: 2 }])
  expect apply(root, ruthless()).children[0].rounds == 2
  expect apply(root, Map.of([1], id => (id, 9))).children[0].rounds == 5
}

test "a plan can't stop an alternating block in mid-cycle, and a child that's left out counts" {
  turns = rotation("Turns", 7, [reps("A", 5), Block { ..reps("B", 5), rounds: 0 }, reps("C", 5)])
  root = workout([Block { ..turns, fewest_rounds: 0 }])
  for asked, kept in [0, 3, 3, 3, 6, 6, 6, 7, 7] {
    expect apply(root, Map.of([1], id => (id, Int(asked)))).children[0].rounds == kept
  }
}

test "a plan can't touch a protected block, what's in it or the rounds around it" {
  optional = Block { ..reps("A", 5), rounds: 3, fewest_rounds: 0, priority: :low }
  warm_up = Block { ..circuit("Warm-up", 2, [optional]), priority: :protected }
  root = workout([circuit("Outer", 4, [warm_up, optional])])
  outer = apply(root, ruthless()).children[0]
  expect outer.rounds == 4
  expect outer.children[0] == root.children[0].children[0]
  expect outer.children[1].rounds == 0
}

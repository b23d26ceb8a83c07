import ./helpers { Line, circuit, outline_of, reps, switching, workout }
import ./unroll { unroll }

fn nested(levels: Int) -> Block {
  if levels == 1 { reps("A", 1) } else { circuit("Group", 1, [nested(levels - 1)]) }
}

expect problem(workout([nested(6)])) is none
expect problem(workout([nested(7)])) == :too_deep
expect problem(workout(List.filled(120, reps("A", 1)))) is none
expect problem(workout(List.filled(121, reps("A", 1)))) == :too_many_blocks
expect problem(Block { ..workout([]), rounds: 2 }) == :malformed
expect problem(Block { ..workout([]), interval: 60 }) == :malformed
expect problem(switching(workout([]))) == :malformed
expect problem(circuit("Same ids", 1, [reps("A", 1)])) == :malformed
expect problem(workout([Block { ..reps("A", 1), children: [reps("B", 1)] }])) == :malformed

test "a thousand sets are allowed, and no more" {
  thousand = circuit("Outer", 25, [Block { ..reps("A", 1), rounds: 20, sides: :paired }])
  expect problem(workout([thousand])) is none
  expect problem(workout([thousand, reps("B", 1)])) == :too_many_sets
}

test "where sides switch, the limit counts the rounds that are done, and a pair inside counts once" {
  lunges = Block { ..reps("A", 1), rounds: 25, sides: :paired }
  thousand = switching(circuit("Outer", 19, [lunges, lunges]))
  expect problem(workout([thousand])) is none
  expect problem(workout([thousand, reps("B", 1)])) == :too_many_sets
}

test "the estimate is never under the real number of sets" (lines: List<Line>) {
  root = outline_of(lines)
  expect most_sets(root, :both) >= unroll(root).size
}

import ./helpers { Line, circuit, outline_of, reps, workout }
import ./limits

// The ids are 1 for A, 2 for Group, 3 for B, 4 for C and 5 for D.
fn sample() -> Block {
  workout([reps("A", 1), circuit("Group", 2, [reps("B", 1), reps("C", 1)]), reps("D", 1)])
}

fn shape(block: Block) -> Text {
  block.children
    .map(child => if child.is_exercise() { child.name } else { "{child.name}({shape(child)})" })
    .join(" ")
}

fn after_adding(selected: Id) -> Text {
  var root = sample()
  place = place_for(root, selected)
  expect add(edit root, place, reps("New", 1)) == 6
  shape(root)
}

fn after_moving(id: Id, place: Place) -> Text {
  var root = sample()
  move(edit root, id, place)
  shape(root)
}

expect after_adding(0) == "A Group(B C) D New"
expect after_adding(2) == "A Group(B C New) D"
expect after_adding(3) == "A Group(B New C) D"
expect after_adding(99) == "A Group(B C) D New"
expect after_moving(5, Place { parent: 2, before: 4 }) == "A Group(B D C)"
expect after_moving(2, Place { parent: 0 }) == "A D Group(B C)"
expect after_moving(2, Place { parent: 2 }) == "A Group(B C) D"
expect after_moving(5, Place { parent: 1 }) == "A Group(B C) D"

test "a duplicate follows its original, and wrapping keeps a block's place" {
  var root = sample()
  expect duplicate(edit root, 2) == 6
  expect wrap(edit root, 1) == 9
  expect shape(root) == "Rounds(A) Group(B C) Group(B C) D"
  expect ids(root) == [0, 9, 1, 2, 3, 4, 6, 7, 8, 5]
}

type Near = Int where 0 <= it <= 9

test "a move loses and repeats nothing" (lines: List<Line>, id: Near, parent: Near, before: Near?) {
  original = outline_of(lines)
  var root = copy original
  move(edit root, id, Place { parent, before })
  expect ids(root).sorted() == ids(original).sorted()
  expect limits.problem(root) != :malformed
}

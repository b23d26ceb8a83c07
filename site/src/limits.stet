// Rounds multiply, so a few careless numbers could ask for billions of sets. These limits keep
// every outline quick to unroll, and are checked before an edit is kept or a saved card is read.
import ./edits
import ./outline { Block, Side }

const max_depth = 6
const max_blocks = 120
const max_sets = 1000

pub table Problem | message: Str {
  too_deep        | "Blocks can be nested up to 6 deep."
  too_many_blocks | "A workout can have up to 120 blocks."
  too_many_sets   | "That could unroll into more than 1,000 sets."
  malformed       | "That isn't a well-formed outline."
}

pub fn problem(root: Block) -> Problem? {
  // Shortening tells blocks apart by their ids.
  claim if result is none { edits.has_distinct_ids(root) }

  if depth(root) > max_depth { return :too_deep }
  ids = edits.ids(root)
  if ids.size > max_blocks + 1 { return :too_many_blocks }
  if not is_plain(root) or Set.of(ids).size < ids.size or has_stray_children(root) {
    return :malformed
  }

  if most_sets(root, :both) > max_sets { return :too_many_sets }
  none
}

// The page offers only a title, a pace and a rest for the workout as a whole.
fn is_plain(root: Block) -> Bool {
  Block { ..root, children: [], pace: none, rest: none }
    == Block { id: root.id, name: root.name, kind: :circuit }
}

fn depth(block: Block) -> Int { block.children.map(child => depth(child) + 1).max() else 0 }

fn has_stray_children(block: Block) -> Bool {
  (block.is_exercise() and not block.children.is_empty())
    or block.children.any(child => has_stray_children(child))
}

// This counts a rotation by its largest child, and an empty round as a set, so taking rounds out
// never raises it.
fn most_sets(block: Block, side: Side) -> Int {
  inside = block.children.map(child => most_sets(child, block.side_inside(side)))
  per_pass = if block.kind == :rotation { inside.max() else 0 } else { inside.sum() }
  passes = if block.sides_on(side) == :paired { 2 } else { 1 }
  block.rounds_done(side) * passes * max(per_pass, 1)
}

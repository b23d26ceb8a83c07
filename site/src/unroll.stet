// Unrolls an outline into the sets that an athlete does, in order.
import ./context { Context, Effort, Side, Turn }
import ./efforts
import ./outline { Block, Id, Rest }

// One round of one block, counted from 0, and the rest that follows it. Its turn and its side tell
// it from the same round of a later visit, so no two laps of a workout are equal.
pub data Lap { id: Id, turn: Turn, side: Side, name: Text, round: Int, rounds: Int, rest: Rest }

// An effort in its place. `laps` are the rounds that it's inside, from the outermost to the
// exercise's own, and `rest` is what the exercise inherited.
pub data Bout { effort: Effort, rest: Rest, laps: List<Lap> }

pub fn unroll(root: Block) -> List<Bout> {
  claim identical(result.map(bout => bout.effort), efforts.of_block(root, Context {}))

  unroll_block(root, Context {}, [])
}

fn unroll_block(block: Block, context: Context, laps: [Lap]) -> List<Bout> {
  claim identical(result.map(bout => bout.effort), efforts.of_block(block, context))

  var bouts = List<Bout>()
  for round in 0..block.rounds {
    inner = context.inside(block, round)
    lap = Lap {
      id: block.id,
      turn: inner.turn,
      side: context.side,
      name: block.name,
      round,
      rounds: block.rounds,
      rest: block.round_rest,
    }

    bouts.append(unroll_round(block, inner, laps + [lap]))
  }

  bouts
}

fn unroll_round(block: Block, context: Context, laps: [Lap]) -> List<Bout> {
  claim identical(result.map(bout => bout.effort), efforts.of_round(block, context))

  if not context.splits(block) { return unroll_pass(block, context, laps) }
  unroll_pass(block, context.on(:left), laps) + unroll_pass(block, context.on(:right), laps)
}

fn unroll_pass(block: Block, context: Context, laps: [Lap]) -> List<Bout> {
  claim identical(result.map(bout => bout.effort), efforts.of_pass(block, context))

  count = block.children.size
  match block.kind {
    :exercise(exercise) => [
      Bout { effort: context.effort(block.id, block.name, exercise), rest: context.rest, laps },
    ]
    :circuit => unroll_children(block, context, laps)
    :rotation if count > 0 =>
      unroll_block(block.children[context.turn % count], context.shared_among(count), laps)
    :rotation => []
  }
}

fn unroll_children(block: Block, context: Context, laps: [Lap]) -> List<Bout> {
  claim identical(
    result.map(bout => bout.effort),
    efforts.of_children(block, context, block.children.size),
  )

  var bouts = List<Bout>()
  for child in block.children { bouts.append(unroll_block(child, context, laps)) }

  bouts
}

// What an outline asks of the athlete, as plain formulas that never run. The proofs about sides and
// warm-ups reason about these, and `unroll` is proved to give the same efforts in the same order.
import ./context { Context, Effort }
import ./outline { Block }

pub spec fn of_block(block: Block, context: Context) -> [Effort] {
  decreases (weight(block), 4, 0)

  of_rounds(block, context, context.rounds_of(block))
}

// The efforts of a block's first `count` rounds.
pub spec fn of_rounds(block: Block, context: Context, count: Int) -> [Effort] {
  require 0 <= count <= context.rounds_of(block)
  decreases (weight(block), 3, count)

  if count == 0 { return [] }
  of_rounds(block, context, count - 1) + of_round(block, context.inside(block, count - 1))
}

pub spec fn of_round(block: Block, context: Context) -> [Effort] {
  decreases (weight(block), 2, 0)

  if not context.splits(block) { return of_pass(block, context) }
  of_pass(block, context.on(:left)) + of_pass(block, context.on(:right))
}

// A pass is one trip through a block's contents, on one side or on both at once.
pub spec fn of_pass(block: Block, context: Context) -> [Effort] {
  decreases (weight(block), 1, 0)

  count = block.children.size
  match block.kind {
    :exercise(exercise) => [context.effort(block.id, block.name, exercise)]
    :circuit => of_children(block, context, count)
    :rotation if count > 0 =>
      of_block(block.children[context.turn % count], context.shared_among(count))
    :rotation => []
  }
}

// The efforts of a block's first `count` children.
pub spec fn of_children(block: Block, context: Context, count: Int) -> [Effort] {
  require 0 <= count <= block.children.size
  decreases (weight(block), 0, count)

  if count == 0 { return [] }
  of_children(block, context, count - 1) + of_block(block.children[count - 1], context)
}

// The number of blocks in a branch, which shows the prover that a walk down the outline ends.
pub spec fn weight(block: Block) -> Int {
  claim result > 0

  1 + block.children.sum(child => weight(child))
}

pub proof fn children_weigh_less(block: Block) {
  about weight
  claim every child in block.children { weight(child) < weight(block) }
}

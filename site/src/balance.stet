// The proof that no outline gives the two sides unequal work. A shortened outline is an outline
// like any other, so this covers those too. It also shows that a round that switches sides is
// wholly on one of them.
import ./context { Context, Effort, Work }
import ./efforts { of_block, of_children, of_pass, of_round, of_rounds, weight }
import ./outline { Block, Side }

// The left does the same exercises as the right, for the same reps and time, in the same order.
pub spec fn is_balanced(all: [Effort]) -> Bool {
  identical(work_on(all, :left), work_on(all, :right))
}

spec fn work_on(all: [Effort], side: Side) -> [Work] {
  all.filter(effort => effort.side == side).map(effort => effort.work)
}

pub proof fn block_is_balanced(block: Block, context: Context) {
  require context.side == :both
  decreases (weight(block), 3, 0)
  claim is_balanced(of_block(block, context))

  if block.sides == :switching {
    switches_are_balanced(block, context, context.rounds_of(block))
  } else {
    rounds_are_balanced(block, context, block.rounds)
  }
}

proof fn rounds_are_balanced(block: Block, context: Context, count: Int) {
  require context.side == :both, block.sides != :switching, 0 <= count <= block.rounds
  decreases (weight(block), 2, count)
  claim is_balanced(of_rounds(block, context, count))

  if count == 0 { return }
  rounds_are_balanced(block, context, count - 1)
  inner = context.inside(block, count - 1)
  if block.sides == :paired { pass_mirrors(block, inner) } else { pass_is_balanced(block, inner) }
}

proof fn switches_are_balanced(block: Block, context: Context, count: Int) {
  require context.side == :both, block.sides == :switching
  require 0 <= count <= context.rounds_of(block), count % 2 == 0
  decreases count
  claim is_balanced(of_rounds(block, context, count))

  if count == 0 { return }
  switches_are_balanced(block, context, count - 2)

  // The last two rounds differ only in their sides, as the two halves of a pair's round do.
  inner = context.inside(block, count - 1)
  prove identical(context.inside(block, count - 2), inner.on(:left))
  prove identical(inner, inner.on(:right))
  pass_mirrors(block, inner)
  prove identical(
    of_rounds(block, context, count - 1),
    of_rounds(block, context, count - 2) + of_pass(block, inner.on(:left)),
  )
  prove identical(
    of_rounds(block, context, count),
    of_rounds(block, context, count - 1) + of_pass(block, inner.on(:right)),
  )
}

proof fn pass_is_balanced(block: Block, context: Context) {
  require context.side == :both
  decreases (weight(block), 1, 0)
  claim is_balanced(of_pass(block, context))

  count = block.children.size
  children_are_balanced(block, context, count)
  if count > 0 {
    block_is_balanced(block.children[context.turn % count], context.shared_among(count))
  }
}

proof fn children_are_balanced(block: Block, context: Context, count: Int) {
  require context.side == :both, 0 <= count <= block.children.size
  decreases (weight(block), 0, count)
  claim is_balanced(of_children(block, context, count))

  if count == 0 { return }
  children_are_balanced(block, context, count - 1)
  block_is_balanced(block.children[count - 1], context)
}

// Where a block switches sides, all of its first round is on the left, all of the next on the
// right, and so on, whatever the blocks inside it say.
pub proof fn rounds_switch_sides(block: Block, context: Context, round: Int) {
  require block.sides == :switching, context.side == :both, 0 <= round < context.rounds_of(block)
  claim every effort in of_round(block, context.inside(block, round)) {
    effort.side == if round % 2 == 0 { :left } else { :right }
  }

  pass_mirrors(block, context.inside(block, round))
}

// Once a block has set the side, whatever is done on the left is done again on the right, and
// nothing inside it is on any other side.
spec fn mirrors(left: [Effort], right: [Effort]) -> Bool {
  identical(work_on(left, :left), work_on(right, :right))
    and work_on(left, :right).is_empty()
    and work_on(right, :left).is_empty()
    and every effort in left { effort.side == :left }
    and every effort in right { effort.side == :right }
}

proof fn rounds_mirror(block: Block, context: Context, count: Int) {
  require 0 <= count <= block.rounds
  decreases (weight(block), 2, count)
  claim mirrors(
    of_rounds(block, context.on(:left), count),
    of_rounds(block, context.on(:right), count),
  )

  if count == 0 { return }
  rounds_mirror(block, context, count - 1)
  pass_mirrors(block, context.on(:left).inside(block, count - 1))
}

proof fn pass_mirrors(block: Block, context: Context) {
  decreases (weight(block), 1, 0)
  claim mirrors(of_pass(block, context.on(:left)), of_pass(block, context.on(:right)))

  count = block.children.size
  children_mirror(block, context, count)
  if count > 0 {
    child = block.children[context.turn % count]
    rounds_mirror(child, context.shared_among(count), child.rounds)
  }
}

proof fn children_mirror(block: Block, context: Context, count: Int) {
  require 0 <= count <= block.children.size
  decreases (weight(block), 0, count)
  claim mirrors(
    of_children(block, context.on(:left), count),
    of_children(block, context.on(:right), count),
  )

  if count == 0 { return }
  children_mirror(block, context, count - 1)
  child = block.children[count - 1]
  rounds_mirror(child, context, child.rounds)
}

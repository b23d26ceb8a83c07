// The proof that trimming an outline leaves every protected effort as it was.
import ./context { Context, Effort }
import ./efforts { of_block, of_children, of_pass, of_rounds, weight }
import ./outline { Block, Side }
import ./trim { has_protected, is_branch_trim }

// Both have the same protected exercises, for the same reps and time, in the same order.
pub spec fn is_kept(short: [Effort], full: [Effort]) -> Bool {
  identical(protected(short), protected(full))
}

spec fn protected(all: [Effort]) -> [Effort] { all.filter(effort => effort.is_protected) }

// The side only decides which numbers of rounds a block may keep, and this proof holds for them
// all.
pub spec fn is_any_trim(short: Block, full: Block) -> Bool {
  any side: Side { is_branch_trim(short, full, side) }
}

pub proof fn block_is_kept(short: Block, full: Block, context: Context) {
  require is_any_trim(short, full), not context.is_protected
  decreases (weight(full), 3, 0)
  claim is_kept(of_block(short, context), of_block(full, context))

  if full.priority == :protected { return }
  if has_protected(full) {
    rounds_are_kept(short, full, context, context.rounds_of(full))
  } else {
    trim_adds_no_protection(short, full)
    rounds_have_none(short, context, context.rounds_of(short))

    // The full branch has no protected effort either, so there was none to lose.
    rounds_have_none(full, context, context.rounds_of(full))
  }
}

proof fn rounds_are_kept(short: Block, full: Block, context: Context, count: Int) {
  require is_any_trim(short, full), not context.is_protected, full.priority != :protected
  require short.rounds == full.rounds, 0 <= count <= context.rounds_of(full)
  decreases (weight(full), 2, count)
  claim is_kept(of_rounds(short, context, count), of_rounds(full, context, count))

  if count == 0 { return }
  rounds_are_kept(short, full, context, count - 1)
  inner = context.inside(full, count - 1)
  pass_is_kept(short, full, inner)
  pass_is_kept(short, full, inner.on(:left))
  pass_is_kept(short, full, inner.on(:right))
}

proof fn pass_is_kept(short: Block, full: Block, context: Context) {
  require is_any_trim(short, full), not context.is_protected, full.priority != :protected
  decreases (weight(full), 1, 0)
  claim is_kept(of_pass(short, context), of_pass(full, context))

  count = full.children.size
  children_are_kept(short, full, context, count)
  if count > 0 {
    at = context.turn % count
    block_is_kept(short.children[at], full.children[at], context.shared_among(count))
  }
}

proof fn children_are_kept(short: Block, full: Block, context: Context, count: Int) {
  require is_any_trim(short, full), not context.is_protected, full.priority != :protected
  require 0 <= count <= full.children.size
  decreases (weight(full), 0, count)
  claim is_kept(of_children(short, context, count), of_children(full, context, count))

  if count == 0 { return }
  children_are_kept(short, full, context, count - 1)
  block_is_kept(short.children[count - 1], full.children[count - 1], context)
}

// The rest of the proof shows that a branch with no protected block gives no protected effort.
proof fn trim_adds_no_protection(short: Block, full: Block) {
  require is_any_trim(short, full), not has_protected(full)
  decreases weight(full)
  claim not has_protected(short)

  prove every at in 0..full.children.size { not has_protected(short.children[at]) } by {
    trim_adds_no_protection(short.children[at], full.children[at])
  }
}

proof fn rounds_have_none(block: Block, context: Context, count: Int) {
  require not has_protected(block), not context.is_protected, 0 <= count <= context.rounds_of(block)
  decreases (weight(block), 2, count)
  claim protected(of_rounds(block, context, count)).is_empty()

  if count == 0 { return }
  rounds_have_none(block, context, count - 1)
  inner = context.inside(block, count - 1)
  pass_has_none(block, inner)
  pass_has_none(block, inner.on(:left))
  pass_has_none(block, inner.on(:right))
}

proof fn pass_has_none(block: Block, context: Context) {
  require not has_protected(block), not context.is_protected
  decreases (weight(block), 1, 0)
  claim protected(of_pass(block, context)).is_empty()

  count = block.children.size
  children_have_none(block, context, count)
  if count > 0 {
    child = block.children[context.turn % count]
    rounds_have_none(child, context.shared_among(count), context.rounds_of(child))
  }
}

proof fn children_have_none(block: Block, context: Context, count: Int) {
  require not has_protected(block), not context.is_protected, 0 <= count <= block.children.size
  decreases (weight(block), 0, count)
  claim protected(of_children(block, context, count)).is_empty()

  if count == 0 { return }
  children_have_none(block, context, count - 1)
  child = block.children[count - 1]
  rounds_have_none(child, context, context.rounds_of(child))
}

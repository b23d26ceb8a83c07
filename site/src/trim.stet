// Takes rounds out of an outline. A plan can ask for anything, and the rules here decide what it
// gets, so the search for a good plan needs no proof.
import ./breaks
import ./efforts { weight }
import ./outline { Block, Id, Rounds, Side }

// The rounds that some blocks should keep.
pub type Plan = Map<Id, Int>

pub type Cycle = Size where it > 0

// A block around a protected one keeps its rounds too, since each of them holds protected work.
pub fn holds_protected(block: Block) -> Bool {
  claim result == has_protected(block)

  block.priority == :protected or block.children.any(child => holds_protected(child))
}

pub spec fn has_protected(block: Block) -> Bool {
  block.priority == :protected or block.children.count(child => has_protected(child)) > 0
}

// Rounds go this many at a time. A rotation's cycle has one for each child, even one that's left
// out, and a block that switches sides has those on each side.
pub fn cycle_of(block: Block, side: Side) -> Cycle {
  turns = if block.kind == :rotation { max(block.children.size, 1) } else { 1 }
  if block.sides_on(side) == :switching { 2 * turns } else { turns }
}

// Goes on to the end of the cycle, or to the block's last round if that comes first.
fn rounded_up(block: Block, rounds: Rounds, side: Side) -> Rounds {
  claim result == block.rounds
    or (rounds <= result < block.rounds and not stops_in_mid_cycle(block, result, side))
  claim every fewer in rounds..result { stops_in_mid_cycle(block, fewer, side) }

  cycle = cycle_of(block, side)
  min(rounds.ceil_div(cycle) * cycle, block.rounds)
}

pub fn fewest_allowed(block: Block, side: Side) -> Rounds {
  claim result == if has_protected(block) { block.rounds } else { minimum(block, side) }

  if holds_protected(block) { block.rounds } else { rounded_up(block, block.fewest_rounds, side) }
}

pub fn apply(block: Block, plan: Plan, side: Side = :both) -> Block {
  claim is_branch_trim(result, block, side)
  claim obeys(result, block, plan, side)

  if block.priority == :protected { return block }
  asked = (plan.get(block.id) else block.rounds).clamp(fewest_allowed(block, side), block.rounds)
  rounds = rounded_up(block, asked, side)
  children = block.children.map(child => apply(child, plan, side: block.side_inside(side)))
  Block { ..block, rounds, children }
}

// Only numbers of rounds differ, and each is one that its block may keep.
pub spec fn is_trim_of(short: Block, full: Block) -> Bool { is_branch_trim(short, full, :both) }

pub spec fn is_branch_trim(short: Block, full: Block, side: Side) -> Bool {
  decreases weight(full)

  if full.priority == :protected { return identical(short, full) }
  identical(short, Block { ..full, rounds: short.rounds, children: short.children })
    and may_keep(full, short.rounds, side)
    and (short.rounds == full.rounds or not has_protected(full))
    and short.children.size == full.children.size
    and every at in 0..full.children.size {
      is_branch_trim(short.children[at], full.children[at], full.side_inside(side))
    }
}

// A block may keep all that the coach wrote, or fewer if that's whole cycles and no less than her
// "Keep at least".
pub spec fn may_keep(block: Block, rounds: Int, side: Side) -> Bool {
  rounds == block.rounds
    or (block.fewest_rounds <= rounds < block.rounds
      and not stops_in_mid_cycle(block, rounds, side))
}

spec fn stops_in_mid_cycle(block: Block, rounds: Int, side: Side) -> Bool {
  sides = if block.sides == :switching and side == :both { 2 } else { 1 }
  if block.kind == :rotation and block.children.size > 0 {
    rounds % (sides * block.children.size) != 0
  } else {
    rounds % sides != 0
  }
}

// The fewest rounds that a block may keep.
pub spec fn minimum(block: Block, side: Side) -> Rounds { first_allowed(block, 0, side) }

spec fn first_allowed(block: Block, from: Rounds, side: Side) -> Rounds {
  require from <= block.rounds
  decreases block.rounds - from
  claim may_keep(block, result, side)
    and every fewer in from..result { not may_keep(block, fewer, side) }

  if may_keep(block, from, side) { from } else { first_allowed(block, from + 1, side) }
}

// Each block has the rounds that the plan asks for, if the coach allows that many.
pub spec fn obeys(short: Block, full: Block, plan: Plan, side: Side) -> Bool {
  decreases weight(full)

  if full.priority == :protected { return true }
  (if plan.get(full.id) is some(asked) and may_keep(full, asked, side) {
    short.rounds == asked or has_protected(full)
  })
    and short.children.size == full.children.size
    and every at in 0..full.children.size {
      obeys(short.children[at], full.children[at], plan, full.side_inside(side))
    }
}

// One of the versions that the coach allows takes just this long.
pub spec fn can_take(full: Block, seconds: Int) -> Bool {
  any short: Block {
    is_trim_of(short, full) and breaks.duration(short) == seconds
  }
}

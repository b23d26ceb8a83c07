// Takes rounds out of an outline. A plan can ask for anything, and the rules here decide what it
// gets, so the search for a good plan needs no proof.
import ./breaks
import ./efforts { weight }
import ./outline { Block, Id, Rounds }

// The rounds that some blocks should keep.
pub type Plan = Map<Id, Int>

pub type Cycle = Size where it > 0

// A block around a protected one keeps its rounds too, since each of them holds protected work.
pub fn holds_protected(block: Block) -> Bool {
  claim result == has_protected(block)

  block.priority == :protected or block.children.any(child => holds_protected(child))
}

pub spec fn has_protected(block: Block) -> Bool {
  block.priority == :protected or block.children.count(child => has_protected(child)) > 0
}

// Rounds go this many at a time. A rotation's cycle has one for each child, even one that's left
// out.
pub fn cycle_of(block: Block) -> Cycle {
  if block.kind == :rotation and not block.children.is_empty() { block.children.size } else { 1 }
}

// Goes on to the end of the cycle, or to the block's last round if that comes first.
fn rounded_up(block: Block, rounds: Rounds) -> Rounds {
  claim result == block.rounds
    or (rounds <= result < block.rounds and not stops_in_mid_cycle(block, result))
  claim every fewer in rounds..result { stops_in_mid_cycle(block, fewer) }

  cycle = cycle_of(block)
  min(rounds.ceil_div(cycle) * cycle, block.rounds)
}

pub fn fewest_allowed(block: Block) -> Rounds {
  claim result == if has_protected(block) { block.rounds } else { minimum(block) }

  if holds_protected(block) { block.rounds } else { rounded_up(block, block.fewest_rounds) }
}

pub fn apply(block: Block, plan: Plan) -> Block {
  claim is_trim_of(result, block)
  claim obeys(result, block, plan)

  if block.priority == :protected { return block }
  asked = (plan.get(block.id) else block.rounds).clamp(fewest_allowed(block), block.rounds)
  rounds = rounded_up(block, asked)
  Block { ..block, rounds, children: block.children.map(child => apply(child, plan)) }
}

// Only numbers of rounds differ, and each is one that its block may keep.
pub spec fn is_trim_of(short: Block, full: Block) -> Bool {
  decreases weight(full)

  if full.priority == :protected { return identical(short, full) }
  identical(short, Block { ..full, rounds: short.rounds, children: short.children })
    and may_keep(full, short.rounds)
    and (short.rounds == full.rounds or not has_protected(full))
    and short.children.size == full.children.size
    and every at in 0..full.children.size { is_trim_of(short.children[at], full.children[at]) }
}

// A block may keep all that the coach wrote, or fewer if that's whole cycles and no less than her
// "Keep at least".
pub spec fn may_keep(block: Block, rounds: Int) -> Bool {
  rounds == block.rounds
    or (block.fewest_rounds <= rounds < block.rounds and not stops_in_mid_cycle(block, rounds))
}

spec fn stops_in_mid_cycle(block: Block, rounds: Int) -> Bool {
  block.kind == :rotation and block.children.size > 0 and rounds % block.children.size != 0
}

// The fewest rounds that a block may keep.
pub spec fn minimum(block: Block) -> Rounds { first_allowed(block, 0) }

spec fn first_allowed(block: Block, from: Rounds) -> Rounds {
  require from <= block.rounds
  decreases block.rounds - from
  claim may_keep(block, result) and every fewer in from..result { not may_keep(block, fewer) }

  if may_keep(block, from) { from } else { first_allowed(block, from + 1) }
}

// Each block has the rounds that the plan asks for, if the coach allows that many.
pub spec fn obeys(short: Block, full: Block, plan: Plan) -> Bool {
  decreases weight(full)

  if full.priority == :protected { return true }
  (if plan.get(full.id) is some(asked) and may_keep(full, asked) {
    short.rounds == asked or has_protected(full)
  })
    and short.children.size == full.children.size
    and every at in 0..full.children.size { obeys(short.children[at], full.children[at], plan) }
}

// One of the versions that the coach allows takes just this long.
pub spec fn can_take(full: Block, seconds: Int) -> Bool {
  any short: Block {
    is_trim_of(short, full) and breaks.duration(short) == seconds
  }
}

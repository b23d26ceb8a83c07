// Takes rounds out of an outline. A plan can ask for anything, and the rules here decide what it
// gets, so the search for a good plan needs no proof.
import ./breaks
import ./efforts { weight }
import ./outline { Block, Id, Rounds }

// The rounds that some blocks should keep.
pub type Plan = Map<Id, Int>

// A block around a protected one keeps its rounds too, since each of them holds protected work.
pub fn holds_protected(block: Block) -> Bool {
  claim result == has_protected(block)

  block.priority == :protected or block.children.any(child => holds_protected(child))
}

pub spec fn has_protected(block: Block) -> Bool {
  block.priority == :protected or block.children.count(child => has_protected(child)) > 0
}

pub fn fewest_allowed(block: Block) -> Rounds {
  if holds_protected(block) { block.rounds } else { min(block.fewest_rounds, block.rounds) }
}

pub fn apply(block: Block, plan: Plan) -> Block {
  claim is_trim_of(result, block)
  claim obeys(result, block, plan)

  if block.priority == :protected { return block }
  rounds = (plan.get(block.id) else block.rounds).clamp(fewest_allowed(block), block.rounds)
  Block { ..block, rounds, children: block.children.map(child => apply(child, plan)) }
}

// Only numbers of rounds differ, and each lies between the coach's minimum and what she wrote. A
// rotation has all of its rounds, or a whole number of cycles.
pub spec fn is_trim_of(short: Block, full: Block) -> Bool {
  decreases weight(full)

  if full.priority == :protected { return identical(short, full) }
  identical(short, Block { ..full, rounds: short.rounds, children: short.children })
    and min(full.fewest_rounds, full.rounds) <= short.rounds <= full.rounds
    and (short.rounds == full.rounds or not has_protected(full))
    and (short.rounds == full.rounds or not stops_in_mid_cycle(full, short.rounds))
    and short.children.size == full.children.size
    and every at in 0..full.children.size { is_trim_of(short.children[at], full.children[at]) }
}

pub spec fn stops_in_mid_cycle(block: Block, rounds: Int) -> Bool {
  block.kind == :rotation and block.children.size > 0 and rounds % block.children.size != 0
}

// Each block has the rounds that the plan asks for, if the coach allows that many.
pub spec fn obeys(short: Block, full: Block, plan: Plan) -> Bool {
  decreases weight(full)

  if full.priority == :protected { return true }
  (if plan.get(full.id) is some(asked) and full.fewest_rounds <= asked <= full.rounds {
    short.rounds == asked or has_protected(full)
  })
    and short.children.size == full.children.size
    and every at in 0..full.children.size { obeys(short.children[at], full.children[at], plan) }
}

// One of the versions that the coach allows takes just this long.
pub spec fn can_take(full: Block, seconds: Int) -> Bool {
  any short: Block {
    is_trim_of(short, full) and breaks.duration(short) == seconds
  }
}

// What the coach's priorities ask of a shorter version, and the proof that a list of knobs stands
// for them.
import ./breaks
import ./context { Context }
import ./edits { all_ids, has_distinct_ids }
import ./efforts { weight }
import ./knobs { Knob }
import ./outline { Block, Id, Priority, Side }
import ./protection
import ./trim { Plan, cycle_of, has_protected, is_branch_trim, is_trim_of, minimum, obeys }

// The version in which each block below this priority is at its minimum, and the others are whole.
pub spec fn trimmed_below(
  block: Block,
  spared: Priority,
  inherited: Priority,
  side: Side,
) -> Block {
  priority = block.priority else inherited
  if priority == :protected { return block }
  is_trimmed = Int(priority) < Int(spared) and not has_protected(block)
  Block {
    ..block,
    rounds: if is_trimmed { minimum(block, side) } else { block.rounds },
    children: block.children.map(
      child => trimmed_below(child, spared, priority, block.side_inside(side))
    ),
  }
}

pub spec fn seconds_below(root: Block, spared: Priority) -> Int {
  breaks.duration(trimmed_below(root, spared, :normal, :both))
}

// Each block of this priority or a higher one has all of its rounds.
pub spec fn spares(short: Block, full: Block, spared: Priority, inherited: Priority) -> Bool {
  decreases weight(full)

  priority = full.priority else inherited
  if priority == :protected { return identical(short, full) }
  (Int(priority) < Int(spared) or short.rounds == full.rounds)
    and short.children.size == full.children.size
    and every at in 0..full.children.size {
      spares(short.children[at], full.children[at], spared, priority)
    }
}

// Something is left to do, however it's trimmed.
pub spec fn has_core(root: Block) -> Bool {
  every short: Block {
    if is_trim_of(short, root) { breaks.duration(short) > 0 }
  }
}

// One protected set is enough for that.
pub proof fn protected_work_is_a_core(root: Block) {
  require efforts.of_block(root, Context {}).any(effort => effort.is_protected)
  claim has_core(root)

  prove every short: Block {
    if is_trim_of(short, root) { breaks.duration(short) > 0 }
  } by {
    protection.block_is_kept(short, root, Context {})
  }
}

// The knobs that a search starts with.
pub spec fn knobs_in(block: Block, inherited: Priority, side: Side) -> [Knob] {
  claim every knob in result {
    knob.fewest < knob.kept == knob.written and knob.priority != :protected
  }

  claim every knob in result { knob.fewest % knob.cycle == 0 }

  priority = block.priority else inherited
  if priority == :protected { return [] }
  inside = block.children.flat_map(child => knobs_in(child, priority, block.side_inside(side)))
  if has_protected(block) or minimum(block, side) >= block.rounds { return inside }
  [
    Knob {
      id: block.id,
      name: block.name,
      priority,
      written: block.rounds,
      fewest: minimum(block, side),
      cycle: cycle_of(block, side),
      kept: block.rounds,
      done_in_full: block.rounds_done(side),
    },
  ] + inside
}

// These are the knobs that the search started with, each turned no further than it may be.
pub spec fn are_knobs_of(knobs: [Knob], root: Block) -> Bool {
  start = knobs_in(root, :normal, :both)
  knobs.all_distinct(knob => knob.id) and knobs.size == start.size and every at, knob in knobs {
    identical(knob, Knob { ..start[at], kept: knob.kept })
      and knob.fewest <= knob.kept <= knob.written
  }
}

pub spec fn are_whole_from(knobs: [Knob], spared: Priority) -> Bool {
  every knob in knobs {
    Int(knob.priority) < Int(spared) or knob.kept >= knob.written
  }
}

pub spec fn are_spent_below(knobs: [Knob], spared: Priority) -> Bool {
  every knob in knobs {
    Int(knob.priority) >= Int(spared) or knob.kept <= knob.fewest
  }
}

// Each knob has one of these ids, and no two have the same.
pub spec fn are_among(knobs: [Knob], ids: [Id]) -> Bool {
  knobs.all_distinct(knob => knob.id) and every knob in knobs { ids.has(knob.id) }
}

pub proof fn knobs_are_distinct(block: Block, inherited: Priority, side: Side) {
  require has_distinct_ids(block)
  decreases (weight(block), 1, 0)
  claim are_among(knobs_in(block, inherited, side), all_ids(block))

  children_have_distinct_knobs(
    block,
    block.priority else inherited,
    block.side_inside(side),
    block.children.size,
  )
}

proof fn children_have_distinct_knobs(block: Block, priority: Priority, side: Side, count: Int) {
  require 0 <= count <= block.children.size
  require block.children[..count].flat_map(child => all_ids(child)).all_distinct(id => id)
  decreases (weight(block), 0, count)
  claim are_among(
    block.children[..count].flat_map(child => knobs_in(child, priority, side)),
    block.children[..count].flat_map(child => all_ids(child)),
  )

  if count == 0 { return }
  children_have_distinct_knobs(block, priority, side, count - 1)
  knobs_are_distinct(block.children[count - 1], priority, side)
}

pub proof fn plan_trims_below(
  short: Block,
  full: Block,
  plan: Plan,
  spared: Priority,
  inherited: Priority,
  side: Side,
) {
  require is_branch_trim(short, full, side), obeys(short, full, plan, side)
  require inherited != :protected
  require every knob in knobs_in(full, inherited, side) {
    plan.get(knob.id) == if Int(knob.priority) < Int(spared) { knob.fewest } else { knob.written }
  }

  decreases weight(full)
  claim identical(short, trimmed_below(full, spared, inherited, side))

  priority = full.priority else inherited
  if priority == :protected { return }
  inner_side = full.side_inside(side)
  prove every at in 0..full.children.size {
    identical(short.children[at], trimmed_below(full.children[at], spared, priority, inner_side))
  } by {
    plan_trims_below(short.children[at], full.children[at], plan, spared, priority, inner_side)
  }
}

pub proof fn plan_spares(
  short: Block,
  full: Block,
  plan: Plan,
  spared: Priority,
  inherited: Priority,
  side: Side,
) {
  require is_branch_trim(short, full, side), obeys(short, full, plan, side)
  require inherited != :protected
  require every knob in knobs_in(full, inherited, side) {
    Int(knob.priority) < Int(spared) or plan.get(knob.id) == knob.written
  }

  decreases weight(full)
  claim spares(short, full, spared, inherited)

  priority = full.priority else inherited
  if priority == :protected { return }
  prove every at in 0..full.children.size {
    spares(short.children[at], full.children[at], spared, priority)
  } by {
    plan_spares(
      short.children[at],
      full.children[at],
      plan,
      spared,
      priority,
      full.side_inside(side),
    )
  }
}

pub proof fn nothing_is_below_the_lowest(block: Block, inherited: Priority, side: Side) {
  decreases weight(block)
  claim identical(trimmed_below(block, :low, inherited, side), block)

  priority = block.priority else inherited
  inner_side = block.side_inside(side)
  prove every child in block.children {
    identical(trimmed_below(child, :low, priority, inner_side), child)
  } by {
    nothing_is_below_the_lowest(child, priority, inner_side)
  }
}

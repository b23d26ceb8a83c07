// The rest that an outline calls for after each of its sets, as plain formulas that never run.
// They follow the brief, and know nothing of the laps by which the code finds those rests.
import ./context { Context, Effort }
import ./efforts { weight }
import ./outline { Block, Interval }

// How long a workout takes.
pub spec fn duration(root: Block) -> Int {
  span(efforts.of_block(root, Context {}), of_block(root, Context {}))
}

// The time for all of these sets, and the rest after each but the last.
pub spec fn span(sets: [Effort], due: [Int]) -> Int {
  sets.sum(effort => effort.work.seconds) + due[..max(due.size - 1, 0)].sum()
}

// What's left of a round's interval when its last set ends.
pub spec fn wait(interval: Interval?, sets: [Effort], due: [Int]) -> Int {
  if interval is some(seconds) { max(seconds - span(sets, due), 0) } else { 0 }
}

// A round's rest follows its last set, in place of a shorter one that's already due there.
pub spec fn ended(due: [Int], round_rest: Int) -> [Int] {
  last = due.last() else return []
  due[..due.size - 1] + [max(last, round_rest)]
}

pub spec fn of_block(block: Block, context: Context) -> [Int] {
  decreases (weight(block), 4, 0)
  claim every rest in result { rest >= 0 }

  of_rounds(block, context, context.rounds_of(block))
}

// The rests in a block's first `count` rounds.
pub spec fn of_rounds(block: Block, context: Context, count: Int) -> [Int] {
  require 0 <= count <= context.rounds_of(block)
  decreases (weight(block), 3, count)
  claim every rest in result { rest >= 0 }

  if count == 0 { return [] }
  inner = context.inside(block, count - 1)
  round = of_round(block, inner)
  left = wait(block.interval, efforts.of_round(block, inner), round)
  of_rounds(block, context, count - 1) + ended(round, max(block.round_rest, left))
}

pub spec fn of_round(block: Block, context: Context) -> [Int] {
  decreases (weight(block), 2, 0)
  claim every rest in result { rest >= 0 }

  if not context.splits(block) { return of_pass(block, context) }
  of_pass(block, context.on(:left)) + of_pass(block, context.on(:right))
}

pub spec fn of_pass(block: Block, context: Context) -> [Int] {
  decreases (weight(block), 1, 0)
  claim every rest in result { rest >= 0 }

  count = block.children.size
  match block.kind {
    :exercise(_) => [Int(context.rest)]
    :circuit => of_children(block, context, count)
    :rotation if count > 0 =>
      of_block(block.children[context.turn % count], context.shared_among(count))
    :rotation => []
  }
}

// The rests in a block's first `count` children.
pub spec fn of_children(block: Block, context: Context, count: Int) -> [Int] {
  require 0 <= count <= block.children.size
  decreases (weight(block), 0, count)
  claim every rest in result { rest >= 0 }

  if count == 0 { return [] }
  of_children(block, context, count - 1) + of_block(block.children[count - 1], context)
}

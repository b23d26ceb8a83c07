// Unrolls an outline into the sets that an athlete does, in order.
import ./breaks
import ./context { Context, Effort }
import ./efforts
import ./laps { are_in_time, are_nested, is_stretch, round_ends, stretches_join, take_rests }
import ./outline { Block, Id, Interval, Rest }
import ./rests

// One round of one block, counted from 0, and the rest that follows it. `level` is the number of
// rounds around it, and `start` the second at which its first set starts, so no two laps that have
// a set in them are equal.
pub data Lap {
  id: Id,
  level: Int,
  start: Size,
  name: Text,
  round: Int,
  rounds: Int,
  rest: Rest,
  interval: Interval?,
}

// An effort in its place. `laps` are the rounds that it's inside, from the outermost to the
// exercise's own, and `rest` is what the exercise inherited.
pub data Bout { effort: Effort, start: Size, rest: Rest, laps: List<Lap> }

pub fn Bout.end(self) -> Int { @start + @effort.work.seconds }

// The innermost round on the clock that the set is in.
pub fn Bout.clocked_lap(self) -> Lap? {
  claim (result is none) == every lap in @laps { lap.interval is none }
  claim if result is some(found) {
    found.interval is not none and any at in 0..@laps.size {
      @laps[at] == found and every inner in at + 1..@laps.size { @laps[inner].interval is none }
    }
  }

  @laps.last_where(lap => lap.interval is not none)
}

pub fn unroll(root: Block) -> List<Bout> {
  claim identical(result.map(bout => bout.effort), efforts.of_block(root, Context {}))
  claim take_rests(result, breaks.of_block(root, Context {}))
  claim are_in_time(result)
  claim if result.first() is some(first) {
    first.start == 0 and every lap in first.laps { lap.start == 0 }
  }

  unroll_block(root, Context {}, [], 0)
}

// In each of these, `start` is the second at which the first set starts, if there is one.
fn unroll_block(block: Block, context: Context, laps: [Lap], start: Size) -> List<Bout> {
  proved require are_nested(laps)
  claim identical(result.map(bout => bout.effort), efforts.of_block(block, context))
  claim is_stretch(result, breaks.of_block(block, context), laps, start)

  var bouts = List<Bout>()
  rounds = context.rounds_of(block)
  for round in 0..rounds {
    spec due = breaks.of_rounds(block, context, round)

    inner = context.inside(block, round)
    lap = Lap {
      id: block.id,
      level: laps.size,
      start: next_start(bouts, laps, start),
      name: block.name,
      round,
      rounds,
      rest: block.round_rest,
      interval: block.interval,
    }

    more = unroll_round(block, inner, laps + [lap], lap.start)
    spec more_due = breaks.of_round(block, inner)
    spec closing =
      max(lap.rest, breaks.wait(lap.interval, efforts.of_round(block, inner), more_due))
    proof round_ends(more, more_due, laps, lap, closing)
    proof stretches_join(bouts, due, more, breaks.ended(more_due, closing), laps, start)
    bouts.append(more)
  }

  bouts
}

fn unroll_round(block: Block, context: Context, laps: [Lap], start: Size) -> List<Bout> {
  proved require are_nested(laps)
  claim identical(result.map(bout => bout.effort), efforts.of_round(block, context))
  claim is_stretch(result, breaks.of_round(block, context), laps, start)

  if not context.splits(block) { return unroll_pass(block, context, laps, start) }
  left = unroll_pass(block, context.on(:left), laps, start)
  right = unroll_pass(block, context.on(:right), laps, next_start(left, laps, start))
  spec left_due = breaks.of_pass(block, context.on(:left))
  proof stretches_join(
    left,
    left_due,
    right,
    breaks.of_pass(block, context.on(:right)),
    laps,
    start,
  )
  left + right
}

fn unroll_pass(block: Block, context: Context, laps: [Lap], start: Size) -> List<Bout> {
  proved require are_nested(laps)
  claim identical(result.map(bout => bout.effort), efforts.of_pass(block, context))
  claim is_stretch(result, breaks.of_pass(block, context), laps, start)

  count = block.children.size
  match block.kind {
    :exercise(exercise) => [
      Bout {
        effort: context.effort(block.id, block.name, exercise),
        start,
        rest: context.rest,
        laps,
      },
    ]
    :circuit => unroll_children(block, context, laps, start)
    :rotation if count > 0 =>
      unroll_block(block.children[context.turn % count], context.shared_among(count), laps, start)
    :rotation => []
  }
}

fn unroll_children(block: Block, context: Context, laps: [Lap], start: Size) -> List<Bout> {
  proved require are_nested(laps)
  claim identical(
    result.map(bout => bout.effort),
    efforts.of_children(block, context, block.children.size),
  )
  claim is_stretch(result, breaks.of_children(block, context, block.children.size), laps, start)

  var bouts = List<Bout>()
  for at, child in block.children {
    spec due = breaks.of_children(block, context, at)

    more = unroll_block(child, context, laps, next_start(bouts, laps, start))
    proof stretches_join(bouts, due, more, breaks.of_block(child, context), laps, start)
    bouts.append(more)
  }

  bouts
}

// When a set would start after these, if the rounds `around` go on and all the others have ended.
fn next_start(bouts: [Bout], around: [Lap], start: Size) -> Size {
  last = bouts.last() else return start
  last.end() + rests.longest_from(last, around.size)
}

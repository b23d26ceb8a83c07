// A second way to time a workout, which shares no code with the first. It walks the outline as a
// coach with a stopwatch would, remembering whose turn it is and the longest rest that's owed.
import ./outline { Block, Exercise, Priority, Side }

// A rest has no name.
pub data Entry { name: Text = "", reps: Int? = none, side: Side = :both, seconds: Int }

// A round on the clock. `left` is what remains of its interval as its last set ends, and `owed` is
// the rest that it then calls for by itself.
data Timed { name: Text, round: Int, depth: Int, start: Int, end: Int, left: Int, owed: Int }

data Stopwatch {
  entries: List<Entry> = [],
  owed: Int = 0,
  turns: Map<(Int, Side), Int> = Map(),
  timed: List<Timed> = [],
}

pub fn entries(root: Block) -> List<Entry> {
  var watch = Stopwatch {}
  watch.walk(root, [], :both)
  watch.entries
}

// The sides that each of a block's rounds is done on. One that switches goes on until the right has
// had its turn.
fn sides_by_round(block: Block, side: Side) -> List<List<Side>> {
  var rounds = List<List<Side>>()
  while rounds.size < block.rounds {
    if side == :both and block.sides == :switching {
      rounds.push([:left])
      rounds.push([:right])
    } else if side == :both and block.sides == :paired {
      rounds.push([:left, :right])
    } else {
      rounds.push([side])
    }
  }

  rounds
}

// `path` has each block from the root down, with the round that it's in, counted from 1, and its
// number of rounds. Both count only the rounds on the same side.
fn Stopwatch.walk(edit self, block: Block, path: [(Block, Int, Int)], side: Side) {
  rounds = sides_by_round(block, side)
  for round in 1..=rounds.size {
    before = @entries.size
    sides = rounds[round - 1]
    place =
      (block, Int(rounds[..round].count(it => it == sides)), Int(rounds.count(it => it == sides)))
    for each_side in sides { @pass(block, path + [place], each_side) }
    if @entries.size == before { continue }
    @owed = max(@owed, block.round_rest)
    interval = block.interval else continue

    // The rest that was owed from before the round is taken ahead of its first set.
    first_set = if @entries[before].name.is_empty() { before + 1 } else { before }
    taken = @entries[first_set..].sum(entry => entry.seconds)
    @owed = max(@owed, interval - taken)
    end = @entries.sum(entry => entry.seconds)
    @timed.push(Timed {
      name: block.name,
      round,
      depth: path.size,
      start: end - taken,
      end,
      left: interval - taken,
      owed: @owed,
    })
  }
}

fn Stopwatch.pass(edit self, block: Block, path: [(Block, Int, Int)], side: Side) {
  match block.kind {
    :exercise(exercise) => @perform(block.name, exercise, path, side)
    :circuit => for child in block.children { @walk(child, path, side) }
    :rotation => {
      turn = @turns.get((block.id, side)) else 0
      child = block.children.get(turn) else return
      @turns[(block.id, side)] = if turn + 1 == block.children.size { 0 } else { turn + 1 }
      @walk(child, path, side)
    }
  }
}

fn Stopwatch.perform(
  edit self,
  name: Str,
  exercise: Exercise,
  path: [(Block, Int, Int)],
  side: Side,
) {
  var pace = 30, rest = 0, reps = 0, seconds = 0
  for (block, round, rounds) in path {
    pace = block.pace else pace
    rest = block.rest else rest
    is_descending = block.ladder.is_pyramid and round * 2 > rounds
    rungs = if not exercise.follows_ladders {
      0
    } else if is_descending {
      rounds - round
    } else {
      round - 1
    }

    reps += rungs * block.ladder.reps
    seconds += rungs * block.ladder.seconds
  }

  if @owed > 0 { @entries.push(Entry { seconds: @owed }) }
  @owed = rest
  @entries.push(match exercise.amount {
    :reps(written) => {
      count = max(written + reps, 1)
      Entry { name, reps: count, side, seconds: (count * pace + 9) / 10 }
    }
    :seconds(written) => Entry { name, side, seconds: max(written + seconds, 1) }
  })
}

pub fn seconds(root: Block) -> Int { entries(root).sum(entry => entry.seconds) }

// Each round that runs over, as its block's name, its number, its start and the seconds over.
pub fn late_rounds(root: Block) -> List<(Text, Int, Int, Int)> {
  var watch = Stopwatch {}
  watch.walk(root, [], :both)
  finish = seconds(root)
  watch.timed
    .sorted_by(it => (it.start, it.depth))
    .map(
      it => (it.name, it.round, it.start, (if it.end == finish { 0 } else { it.owed }) - it.left)
    )
    .filter(((_, _, _, over)) => over > 0)
}

// Every version that the coach allows, from the most trimmed to the one that she wrote.
pub fn versions(block: Block, side: Side = :both) -> List<Block> {
  if block.priority == :protected { return [block] }
  var found = List<Block>()
  for rounds in 0..=block.rounds {
    may_stop_here = rounds >= block.fewest_rounds
      and not guards_something(block)
      and has_even_turns(block, rounds, side)
    if may_stop_here or rounds == block.rounds {
      found.push(Block { ..block, rounds, children: [] })
    }
  }

  for child in block.children {
    choices = versions(child, side: side_inside(block, side))
    found = found.flat_map(outer => {
      choices.map(choice => Block { ..outer, children: outer.children + [choice] })
    })
  }

  found
}

// The side that a block's contents are first done on.
fn side_inside(block: Block, side: Side) -> Side {
  sides_by_round(Block { ..block, rounds: 1 }, side)[0][0]
}

// Whether these rounds are as many on the right as on the left, and each child of an alternating
// block gets as many of a side's as the first does.
fn has_even_turns(block: Block, rounds: Int, side: Side) -> Bool {
  kept = sides_by_round(block, side)[..rounds].flat_map(sides => sides)
  if side == :both and kept.count(it => it == :left) != kept.count(it => it == :right) {
    return false
  }

  if block.kind != :rotation or block.children.is_empty() { return true }
  var turns = List.filled(block.children.size, 0)
  for round in 0..kept.count(it => it == kept[0]) { turns[round % turns.size] += 1 }
  turns.all(count => count == turns[0])
}

fn guards_something(block: Block) -> Bool {
  block.children.any(child => child.priority == :protected or guards_something(child))
}

// Each block that's not protected, by id, with the nearest priority on the way down to it.
pub fn priorities(block: Block, above: [Priority] = []) -> List<(Int, Priority)> {
  given = above + if block.priority is some(own) { [own] } else { [] }
  if given.has(:protected) { return [] }
  [(block.id, given.last() else :normal)]
    + block.children.flat_map(child => priorities(child, above: given))
}

// The rounds of a block in this workout, or 0 if nobody ever does a set of it. The exercises have
// to have different names, as generated ones do.
pub fn rounds_done(root: Block, block: Block) -> Int {
  names = exercises_in(block)
  if not entries(root).any(entry => names.has(entry.name)) { return 0 }
  sides_by_round(block, side_around(root, block, :both) else panic("it's in the workout")).size
}

// The side that the blocks around `inner` have set, or none if it isn't in `outer`.
fn side_around(outer: Block, inner: Block, side: Side) -> Side? {
  if outer.id == inner.id { return side }
  outer.children.filter_map(child => side_around(child, inner, side_inside(outer, side))).first()
}

// The exercises that have a set in this workout, in outline order. They need different names too.
pub fn exercises_done(root: Block) -> List<Text> {
  done = entries(root).map(entry => entry.name)
  exercises_in(root).filter(name => done.has(name))
}

fn exercises_in(block: Block) -> List<Text> {
  if block.is_exercise() { [block.name] } else { block.children.flat_map(it => exercises_in(it)) }
}

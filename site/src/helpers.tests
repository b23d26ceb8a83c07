// Short ways to write an outline in a test, and to generate one.
import ./edits
import ./outline {
  Amount, Block, Equipment, Exercise, Interval, Kind, Ladder, Muscle, Priority, Reps, Hold, Rounds,
  SideChoice,
}

pub fn reps(name: Str, count: Reps) -> Block {
  Block { id: 0, name, kind: :exercise(Exercise { amount: :reps(count) }) }
}

pub fn hold(name: Str, seconds: Hold) -> Block {
  Block { id: 0, name, kind: :exercise(Exercise { amount: :seconds(seconds) }) }
}

pub fn circuit(name: Str, rounds: Rounds, children: [Block]) -> Block {
  Block { id: 0, name, kind: :circuit, rounds, children }
}

pub fn rotation(name: Str, rounds: Rounds, children: [Block]) -> Block {
  Block { id: 0, name, kind: :rotation, rounds, children }
}

pub fn on_clock(interval: Interval, block: Block) -> Block { Block { ..block, interval } }

pub fn switching(block: Block) -> Block { Block { ..block, sides: :switching } }

pub fn pair(children: [Block]) -> Block { Block { ..circuit("Pair", 1, children), sides: :paired } }

// The turns come from a circuit's rounds, so shortening can take them out one at a time.
pub fn single_turns(name: Str, rounds: Rounds, children: [Block]) -> Block {
  circuit(name, rounds, [rotation("One turn", 1, children)])
}

// A whole workout, whose blocks are numbered from 0 in reading order.
pub fn workout(children: [Block]) -> Block {
  var root = circuit("Workout", 1, children)
  _ = edits.renumber(edit root, 0)
  root
}

type Few = Int where 0 <= it <= 3
type Small = Int where 1 <= it <= 12
type Slope = Int where -4 <= it <= 4
type Shape = counted | timed | circuit | rotation

// One line of a generated outline. It goes into the open group, and is its last if it `closes`.
pub data Line {
  closes: Bool,
  shape: Shape,
  rounds: Few,
  fewest_rounds: Few,
  amount: Small,
  slope: Slope,
  is_pyramid: Bool,
  sides: SideChoice,
  follows_ladders: Bool,
  pace: Small?,
  rest: Small?,
  round_rest: Small,
  interval: Small?,
  priority: Priority?,
  muscle: Muscle,
  equipment: Equipment,
}

// Builds an outline up to four blocks deep from any lines at all.
pub fn outline_of(lines: [Line]) -> Block {
  var at = 0
  workout(read_blocks(lines[..min(lines.size, 14)], edit at, 0))
}

fn read_blocks(lines: [Line], edit at: Int, depth: Int) -> List<Block> {
  var blocks = List<Block>()
  while lines.get(at) is some(line) {
    at += 1
    var block = block_of(line, "Block {at}", can_nest: depth < 3)
    if not block.is_exercise() { block.children = read_blocks(lines, edit at, depth + 1) }
    blocks.push(block)
    if line.closes and depth > 0 { break }
  }

  blocks
}

fn block_of(line: Line, name: Str, can_nest: Bool = true) -> Block {
  amount: Amount = if line.shape == :timed { :seconds(line.amount * 5) } else { :reps(line.amount) }
  kind: Kind = match line.shape {
    :circuit if can_nest => :circuit
    :rotation if can_nest => :rotation
    else => :exercise(Exercise {
      amount,
      muscles: [line.muscle],
      equipment: line.equipment,
      follows_ladders: line.follows_ladders,
    })
  }

  Block {
    id: 0,
    name,
    kind,
    // Generated numbers lean toward zero, and most blocks should have some rounds.
    rounds: (line.rounds + 2) % 4,
    fewest_rounds: line.fewest_rounds,
    ladder: Ladder { reps: line.slope, seconds: -3 * line.slope, is_pyramid: line.is_pyramid },
    sides: line.sides,
    pace: line.pace.map(pace => pace * 3),
    rest: line.rest.map(rest => (rest - 1) * 5),
    round_rest: (line.round_rest - 1) * 5,
    interval: line.interval.map(interval => 4 + interval * interval * 2),
    priority: line.priority,
  }
}

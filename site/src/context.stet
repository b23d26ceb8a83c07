// What a block inherits from the blocks around it, and the effort that this makes of an exercise.
import ./outline { Block, Exercise, Hold, Id, Pace, Rest, Rounds, Side }

pub const usual_pace = 30

// The proofs need these two to be bounded. No outline that the page accepts comes near the limit.
const far = 1_000_000
pub type Climb = Int where -far <= it <= far
pub type Turn = Int where 0 <= it <= far

pub data Context {
  pace: Pace = usual_pace,
  rest: Rest = 0,
  side: Side = :both,
  extra_reps: Climb = 0,
  extra_seconds: Climb = 0,
  is_protected: Bool = false,

  // How many times this point in the outline has been reached before on this side. It lets a
  // rotation carry on from where it stopped in the previous round of the block around it.
  turn: Turn = 0,
}

// One exercise done once, with the ladders and the pace worked in. A timed one has no reps.
pub data Work { id: Id, name: Text, exercise: Exercise, reps: Int?, seconds: Int } where seconds > 0

pub data Effort { work: Work, side: Side, is_protected: Bool }

pub fn Context.rounds_of(self, block: Block) -> Rounds { block.rounds_done(@side) }

// The context inside one round of a block. Rounds are counted from 0.
pub fn Context.inside(self, block: Block, round: Int) -> Context {
  require 0 <= round < @rounds_of(block)
  spec switches = block.sides == :switching and @side == :both
  spec rungs = if switches {
    rung_of(block, round / 2, (block.rounds + 1) / 2)
  } else {
    rung_of(block, round, block.rounds)
  }

  claim result.pace == (block.pace else @pace) and result.rest == (block.rest else @rest)
  claim result.side == if not switches { @side } else if round % 2 == 0 { :left } else { :right }
  claim result.is_protected == (@is_protected or block.priority == :protected)
  claim has_climbed(@extra_reps, result.extra_reps, block.ladder.reps * rungs)
  claim has_climbed(@extra_seconds, result.extra_seconds, block.ladder.seconds * rungs)

  // Ladders and turns count each side's rounds separately.
  (side, nth, count) = if block.sides_on(@side) == :switching {
    (if round % 2 == 0 { Side.left } else { Side.right }, round / 2, Int(@rounds_of(block)) / 2)
  } else {
    (@side, round, Int(block.rounds))
  }

  rung = if block.ladder.is_pyramid { min(nth, count - 1 - nth) } else { nth }
  Context {
    pace: block.pace else @pace,
    rest: block.rest else @rest,
    side,
    extra_reps: (@extra_reps + rung * block.ladder.reps).clamp(-far, far),
    extra_seconds: (@extra_seconds + rung * block.ladder.seconds).clamp(-far, far),
    is_protected: @is_protected or block.priority == :protected,
    turn: min(@turn * count + nth, far),
  }
}

// A ladder goes up a rung for each of a side's rounds, and in its second half a pyramid retraces
// the first.
spec fn rung_of(block: Block, round: Int, rounds: Int) -> Int {
  if block.ladder.is_pyramid and 2 * round >= rounds { rounds - 1 - round } else { round }
}

// Nested ladders add up.
spec fn has_climbed(before: Int, after: Int, by_this_much: Int) -> Bool {
  after == before + by_this_much or (before + by_this_much).abs() > far
}

pub fn Context.on(self, side: Side) -> Context {
  claim identical(result, Context { ..self, side })

  Context { ..self, side }
}

// Each child of a rotation is reached only once in every `count` turns.
pub fn Context.shared_among(self, count: Size) -> Context {
  require count > 0
  claim identical(result, Context { ..self, turn: result.turn })

  Context { ..self, turn: @turn / count }
}

// Whether each of a block's rounds is done twice, on the left and then on the right.
pub fn Context.splits(self, block: Block) -> Bool { block.sides_on(@side) == :paired }

pub fn Context.effort(self, id: Id, name: Str, exercise: Exercise) -> Effort {
  claim result.side == @side and result.is_protected == @is_protected
  claim result.work.id == id and result.work.name == name
  claim identical(result.work.exercise, exercise)

  // Reps take their time at the pace, rounded up to a whole second.
  claim if exercise.amount is :reps(written) {
    result.work.reps is some(reps)
      and reps == max(1, written + if exercise.follows_ladders { @extra_reps } else { 0 })
      and 0 <= 10 * result.work.seconds - reps * @pace < 10
  }

  claim if exercise.amount is :seconds(written) {
    result.work.reps is none
      and result.work.seconds
        == max(1, written + if exercise.follows_ladders { @extra_seconds } else { 0 })
  }

  work = match exercise.amount {
    :reps(written) => {
      reps = climbed(written, @extra_reps, exercise)
      Work { id, name, exercise, reps, seconds: (reps * @pace).ceil_div(10) }
    }
    :seconds(written) => {
      Work { id, name, exercise, reps: none, seconds: climbed(written, @extra_seconds, exercise) }
    }
  }

  Effort { work, side: @side, is_protected: @is_protected }
}

// A ladder that goes down stops at one.
fn climbed(written: Hold, extra: Climb, exercise: Exercise) -> Int {
  if exercise.follows_ladders { max(1, written + extra) } else { written }
}

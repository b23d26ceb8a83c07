// A workout as the coach writes it: blocks within blocks, with an exercise at the end of each
// branch.
import ./saved_block { SavedBlock }

// A setting's type and its field both go by these.
pub const max_rounds = 30
pub const min_amount = 1
pub const max_reps = 200
pub const max_hold = 3600
pub const max_rest = 900
pub const min_interval = 5
pub const max_interval = 900
pub const max_rung = 60

pub type Id = Int
pub type Rounds = Int where 0 <= it <= max_rounds, "Use 0 to 30 rounds."
pub type Reps = Int where min_amount <= it <= max_reps, "Use 1 to 200 reps."
pub type Hold = Int where min_amount <= it <= max_hold, "Use 1 to 3,600 seconds."
pub type Rest = Int where 0 <= it <= max_rest, "Use 0 to 900 seconds."

pub type Interval = Int
  where min_interval <= it <= max_interval, "Use 5 to 900 whole seconds, or leave it blank."

pub type Rung = Int where -max_rung <= it <= max_rung, "Use a whole number from -60 to 60."

// The time that one repetition takes, in tenths of a second.
pub type Pace = Int where 1 <= it <= 300

pub table Muscle | label: Str {
  chest          | "Chest"
  back           | "Back"
  shoulders      | "Shoulders"
  arms           | "Arms"
  core           | "Core"
  glutes         | "Glutes"
  quads          | "Quads"
  hamstrings     | "Hamstrings"
  calves         | "Calves"
}

pub table Equipment | label: Str {
  bodyweight        | "Bodyweight"
  kettlebell        | "Kettlebell"
  dumbbells         | "Dumbbells"
  barbell           | "Barbell"
  band              | "Band"
  bar               | "Pull-up bar"
  bench             | "Bench or box"
  ball              | "Medicine ball"
  rope              | "Jump rope"
  rower             | "Rower"
}

// The cases are in the order in which shortening reaches them, and it never reaches the last.
pub table Priority | label: Str {
  low              | "Trim first"
  normal           | "Trim next"
  high             | "Trim last"
  protected        | "Protected"
}

pub type Amount = reps(Reps) | seconds(Hold)

pub data Exercise {
  amount: Amount,
  muscles: List<Muscle> = [],
  equipment: Equipment = :bodyweight,
  follows_ladders: Bool = true,
}

// What each round adds to the exercises inside a block. A pyramid turns back at its middle round.
pub data Ladder { reps: Rung = 0, seconds: Rung = 0, is_pyramid: Bool = false }

// A round of a circuit has all of its children, and a round of a rotation has only the next one.
pub type Kind = exercise(Exercise) | circuit | rotation

pub type Side = both | left | right

// Each round of a pair is done on the left and then on the right. A block that switches does its
// first round on the left, its second on the right, and so on.
pub type SideChoice = together | paired | switching

pub data Block {
  id: Id,
  name: Text,
  kind: Kind,
  children: List<Block> = [],
  rounds: Rounds = 1,
  ladder: Ladder = Ladder {},
  sides: SideChoice = :together,

  // These two pass down the outline until another block sets its own.
  pace: Pace? = none,
  rest: Rest? = none,

  // This one belongs to the block alone, and follows each of its rounds.
  round_rest: Rest = 0,

  // A block that's on the clock starts a round every so many seconds. It doesn't pass down either.
  interval: Interval? = none,

  // A block with no priority has that of the block around it.
  priority: Priority? = none,
  fewest_rounds: Rounds = 1,
}

pub Block is StandIn {
  fn stand_in(self) -> SavedBlock { SavedBlock.of(self) }

  fn from_stand_in(take saved: SavedBlock) -> Block? { saved.to_block() }
}

pub fn Block.is_exercise(self) -> Bool { @kind is :exercise(_) }

// These two ask about the block and all that it holds.
pub fn Block.has_rotation(self) -> Bool {
  @kind == :rotation or @children.any(child => child.has_rotation())
}

pub fn Block.has_interval(self) -> Bool {
  @interval is not none or @children.any(child => child.has_interval())
}

// The outermost block that sets a side decides it. So wherever `side` is a parameter, it's the side
// that the blocks around this one have set, or `:both` if none has. This is the choice that then
// takes effect.
pub fn Block.sides_on(self, side: Side) -> SideChoice {
  if side == :both { @sides } else { :together }
}

// The side that a block's contents are first done on. The right only mirrors the left, so a walk
// down the outline needs no other, unless it's unrolling.
pub fn Block.side_inside(self, side: Side) -> Side {
  claim (result == :both) == (side == :both and @sides == :together)
  claim side == :both or result == side

  if @sides_on(side) == :together { side } else { :left }
}

// The sides always do equal work, so a block that would end on the left gets one more round.
pub fn Block.rounds_done(self, side: Side) -> Rounds {
  claim if @sides == :switching and side == :both {
    result % 2 == 0 and @rounds <= result <= @rounds + 1
  } else {
    result == @rounds
  }

  if @sides_on(side) == :switching { @rounds + @rounds % 2 } else { @rounds }
}

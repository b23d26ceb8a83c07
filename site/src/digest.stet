// What the outline says about each block, as it comes out once the workout is unrolled.
import ./context { Work }
import ./outline { Block, Id, Ladder, Side, SideChoice }
import ./timeline { Timeline }
import ./trim
import ./words

const most_listed = 15

// The time for each block, with the rest that follows each of its sets. So the times of a block's
// children add up to its own.
pub fn seconds_by_block(timeline: Timeline) -> Map<Id, Int> {
  var seconds = Map<Id, Int>(), owners = List<Id>()
  for step in timeline.steps {
    if step.activity is :work(bout) { owners = bout.laps.map(lap => lap.id) }
    for id in owners { seconds.get_or_insert(id, 0) += step.seconds }
  }

  seconds
}

// The work in each of an exercise's sets. The right is the same as the left, and is given only if
// it's asked for.
fn work_of(timeline: Timeline, id: Id, lists_right: Bool = false) -> List<Work> {
  timeline.sets()
    .filter(bout => bout.effort.work.id == id and (lists_right or bout.effort.side != :right))
    .map(bout => bout.effort.work)
}

// What an exercise unrolls to, such as "6, 8, 10 reps". A long list is cut short. A pair's two
// sides are listed once, but where sides switch, each is a round of its own.
pub fn amounts(timeline: Timeline, id: Id, sides: SideChoice) -> Text? {
  sets = work_of(timeline, id, lists_right: sides == :switching)
  last = try sets.last()
  var shown = sets[..min(sets.size - 1, most_listed)].map(work => "{work.reps else work.seconds}")
  if sets.size - 1 > most_listed { shown.push("…") }
  (shown + [words.amount(last)]).join(", ")
}

// A few words on a block, such as "4 rounds", "every 1:00", "+2 reps" and "each side". The interval
// comes second, whichever of the others is first.
pub fn tags(block: Block, side: Side, timeline: Timeline) -> List<Text> {
  rounds = block.rounds_done(side)
  interval = interval_tags(block)
  sides = side_tags(block.sides)
  if rounds == 0 { return ["left out"] + interval }
  if block.is_exercise() {
    amount = amount_range(work_of(timeline, block.id)) else return ["not reached"] + interval
    return [if rounds > 1 { "{rounds} × {amount}" } else { amount }] + interval + sides
  }

  if block.children.is_empty() { return ["empty"] + interval }
  turns: List<Text> = if block.kind == :rotation { ["alternating"] } else { [] }
  if rounds == 1 {
    return if turns.is_empty() { sides + interval } else { turns + interval + sides }
  }

  ladder = if block.rounds > 1 { ladder_tags(block.ladder) } else { [] }
  [words.rounds(rounds)] + interval + ladder + turns + sides
}

fn interval_tags(block: Block) -> List<Text> {
  if block.interval is some(seconds) { [words.interval(seconds)] } else { [] }
}

table side_tags(sides: SideChoice) -> List<Text> {
  :together  => []
  :paired    => ["each side"]
  :switching => [words.switching]
}

// What a card says of a top-level block, such as "× 4". It's done if it has a set in the sequence.
pub fn count(block: Block, is_done: Bool) -> Text {
  if is_done { return "× {block.rounds_done(:both)}" }
  if block.rounds > 0 and block.children.is_empty() { "empty" } else { "left out" }
}

// How a block is trimmed, unless that's a round at a time.
pub fn trimming(block: Block, side: Side) -> Text? {
  if block.kind == :rotation {
    return words.whole_cycles(
      if block.children.is_empty() { 0 } else { trim.cycle_of(block, side) }
    )
  }

  if block.sides_on(side) == :switching {
    "Trimmed two at a time, a left and a right."
  } else {
    none
  }
}

fn amount_range(sets: [Work]) -> Text? {
  least = try sets.min_by(work => work.reps else work.seconds)
  most = try sets.max_by(work => work.reps else work.seconds)
  if least == most { return words.amount(most) }
  "{least.reps else least.seconds}–{words.amount(most)}"
}

fn ladder_tags(ladder: Ladder) -> List<Text> {
  var found = List<Text>()
  if ladder.reps != 0 {
    found.push("{sign(ladder.reps)}{words.reps(ladder.reps.abs())}")
  }

  if ladder.seconds != 0 { found.push("{sign(ladder.seconds)}{ladder.seconds.abs()} s") }
  if ladder.is_pyramid and not found.is_empty() { found.push("pyramid") }
  found
}

fn sign(number: Int) -> Str {
  if number < 0 { "−" } else { "+" }
}

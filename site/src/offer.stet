// What the page can offer when the coach asks for a session of so many minutes.
import ./balance
import ./breaks
import ./context { Context }
import ./edits
import ./efforts
import ./knobs { Knob, knobs_of }
import ./losses
import ./outline { Block, Id, Priority, Rounds }
import ./priorities { has_core, seconds_below, spares }
import ./protection
import ./shorten { Shortened }
import ./timeline { Timeline }
import ./trim
import ./words

pub type Minutes = Int where 1 <= it <= 1_000_000, "Use a whole number of minutes."

pub type Offer = fits_already | shorter(Shortened) | out_of_reach(shortest: Int)

pub fn Offer.of(root: Block, minutes: Minutes) -> Offer {
  spec session = minutes * 60
  spec is_ordinary = edits.has_distinct_ids(root) and has_core(root)
  claim (result is :fits_already) == (breaks.duration(root) <= session)
  claim if result is :shorter(short) {
    short.timeline.seconds == breaks.duration(short.root) <= session
      and trim.is_trim_of(short.root, root)
      and protection.is_kept(
        efforts.of_block(short.root, Context {}),
        efforts.of_block(root, Context {}),
      )
  }

  // The sequence that the dialog shows is that of the outline that goes on the card.
  claim if result is :shorter(short) {
    identical(short.timeline.efforts(), efforts.of_block(short.root, Context {}))
      and balance.is_balanced(short.timeline.efforts())
  }

  // If it's enough to trim the lower priorities, then only they lose rounds.
  claim every spared: Priority {
    if is_ordinary and seconds_below(root, spared) <= session {
      result is :fits_already
        or (result is :shorter(short) and spares(short.root, root, spared, :normal))
    }
  }

  // A refusal names a version that the coach allows.
  claim if result is :out_of_reach(shortest) {
    shortest > session
      and trim.can_take(root, shortest)
      and if is_ordinary { shortest <= seconds_below(root, :protected) }
  }

  if Timeline.of(root).seconds <= minutes * 60 { return :fits_already }
  short = shorten.to_fit(root, minutes * 60) catch refusal {
    return :out_of_reach(refusal.shortest)
  }

  :shorter(short)
}

// What the coach is told when her session is out of reach. Where blocks alternate, the search can
// miss a shorter version, so it promises less.
pub fn refusal_text(root: Block, shortest: Int) -> Text {
  if root.has_rotation() {
    "The shortest version that was found takes {words.clock(shortest)}."
  } else {
    "Trimmed as far as you allow, it still takes {words.clock(shortest)}."
  }
}

// The shortest session that a workout of this many seconds fits in.
pub fn minutes_for(seconds: Int) -> Minutes {
  claim if 0 < seconds <= 60_000_000 { 0 <= result * 60 - seconds < 60 }

  seconds.ceil_div(60).clamp(1, 1_000_000)
}

// The session to suggest first is about two thirds as long, if the workout can be made to fit that.
pub fn first_minutes(root: Block) -> Minutes {
  two_thirds = minutes_for(Timeline.of(root).seconds * 2 / 3)
  rounded = if two_thirds < 10 { two_thirds } else { two_thirds / 5 * 5 }
  if Offer.of(root, rounded) is :out_of_reach(shortest) { minutes_for(shortest) } else { rounded }
}

// What an offer does to a block that may lose rounds. Both counts are of the rounds that are done,
// so `done` is 0 for a block that's left with no set, whatever its setting says.
pub data Cut { key id: Id, name: Text, priority: Priority, done: Rounds, done_in_full: Rounds }

fn Cut.of(knob: Knob, done: Rounds) -> Cut {
  Cut {
    id: knob.id,
    name: knob.name,
    priority: knob.priority,
    done,
    done_in_full: knob.done_in_full,
  }
}

pub fn Offer.cuts(self, root: Block) -> List<Cut> {
  knobs = knobs_of(root)
  :shorter(short) = self else return knobs.map(knob => Cut.of(knob, knob.done_in_full))
  blocks_done = short.timeline.blocks_done()
  knobs.map(knob => {
    if not blocks_done.has(knob.id) { return Cut.of(knob, 0) }
    block = edits.find(short.root, knob.id) else panic("trimming keeps every block")
    Cut.of(knob, if block.rounds == knob.written { knob.done_in_full } else { block.rounds })
  })
}

// The names of the exercises that this offer drops altogether.
pub fn Offer.no_longer_done(self, root: Block) -> List<Text> {
  claim if self is :shorter(short) {
    losses.are_named(result, efforts.of_block(root, Context {}), short.timeline.efforts())
  } else {
    result.is_empty()
  }

  if self is :shorter(short) { losses.names(root, short.timeline) } else { [] }
}

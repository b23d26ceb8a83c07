// Shortens a workout to fit a session, by taking out rounds in the order of the coach's priorities.
import ./balance
import ./breaks
import ./context { Context }
import ./edits
import ./efforts { of_block }
import ./knobs { Knob, duration, knobs_of, positions, version }
import ./outline { Block, Priority }
import ./priorities {
  are_knobs_of, are_spent_below, are_whole_from, has_core, seconds_below, spares,
}
import ./protection
import ./timeline { Timeline }
import ./trim

pub data Shortened { root: Block, timeline: Timeline }

// No allowed trimming that the search tried brings the workout under `shortest` seconds.
pub data OutOfReach { shortest: Int }

pub fn to_fit(root: Block, limit: Int) -> Shortened {
  claim if succeeds { result.timeline.seconds <= limit }
  claim if succeeds { trim.is_trim_of(result.root, root) }
  claim if succeeds {
    identical(result.timeline.efforts(), of_block(result.root, Context {}))
  }

  claim if succeeds { result.timeline.seconds == breaks.duration(result.root) }
  claim if succeeds {
    result.timeline.rests_are(breaks.of_block(result.root, Context {}))
  }

  claim if succeeds { balance.is_balanced(result.timeline.efforts()) }
  claim if succeeds {
    protection.is_kept(result.timeline.efforts(), of_block(root, Context {}))
  }

  // A refusal names the length of a version that the coach allows, which doesn't fit.
  claim if fails refusal {
    refusal.shortest > limit and trim.can_take(root, refusal.shortest)
  }

  // If it's enough to trim the lower priorities, then it's not refused, and only they lose rounds.
  spec is_ordinary = edits.has_distinct_ids(root) and has_core(root)
  claim every spared: Priority {
    if is_ordinary and seconds_below(root, spared) <= limit {
      succeeds and spares(result.root, root, spared, :normal)
    }
  }

  // With every block at its minimum, it still takes at least as long as a refusal says.
  claim if is_ordinary and fails refusal { refusal.shortest <= seconds_below(root, :protected) }

  // A workout is never trimmed to nothing.
  claim if succeeds and edits.has_distinct_ids(root) and breaks.duration(root) > 0 {
    result.timeline.seconds > 0
  }

  var knobs = knobs_of(root)
  prove if edits.has_distinct_ids(root) { are_knobs_of(knobs, root) } by {
    priorities.knobs_are_distinct(root, :normal, :both)
  }

  proof priorities.nothing_is_below_the_lowest(root, :normal, :both)
  shortest = cut_until_it_fits(root, edit knobs, limit)
  if shortest > limit { knobs = start_over(root, knobs, limit, shortest) }

  // A round that goes back can change whose turn it is in a rotation, and so make room for another.
  while give_back(root, edit knobs, limit) or undo_idle_cut(root, edit knobs) {
    invariant if edits.has_distinct_ids(root) and breaks.duration(root) > 0 {
      duration(root, knobs) > 0
    }

    invariant duration(root, knobs) <= limit
    invariant every spared: Priority {
      if is_ordinary and seconds_below(root, spared) <= limit {
        are_knobs_of(knobs, root) and are_whole_from(knobs, spared)
      }
    }
  }

  short = version(root, knobs)
  proof protection.block_is_kept(short, root, Context {})
  Shortened { root: short, timeline: Timeline.of(short) }
}

// Returns the shortest duration on the way, which is over the limit if the cuts ran out.
fn cut_until_it_fits(root: Block, edit knobs: List<Knob>, limit: Int) -> Int {
  claim trim.can_take(root, result)
  claim if result <= limit { result == duration(root, knobs) }
  claim if are_knobs_of(old knobs, root) and are_whole_from(old knobs, :low) {
    result > 0 or seconds_below(root, :low) == 0
  }

  spec is_ordinary = are_knobs_of(old knobs, root) and has_core(root)
  claim if is_ordinary { are_knobs_of(knobs, root) }
  claim every spared: Priority {
    if is_ordinary and are_whole_from(old knobs, spared) and seconds_below(root, spared) <= limit {
      result <= limit and are_whole_from(knobs, spared)
    }
  }

  claim if is_ordinary and result > limit { result <= seconds_below(root, :protected) }

  var shortest = duration(root, knobs)
  while shortest > limit {
    invariant shortest <= duration(root, knobs)
    invariant if is_ordinary { are_knobs_of(knobs, root) }
    invariant every spared: Priority {
      if is_ordinary
          and are_whole_from(old knobs, spared)
          and seconds_below(root, spared) <= limit {
        are_whole_from(knobs, spared)
      }
    }

    seconds = cut_one(root, edit knobs) else break
    shortest = min(shortest, seconds)
  }

  shortest
}

// Cutting by priority can miss a version that fits. If every block may be left out, the last one
// standing may be the longest, and a cut in a rotation can move an exercise to a higher rung. So
// each block gets a try in which it stays in, and only it and those around it begin untrimmed.
fn start_over(root: Block, knobs: [Knob], limit: Int, shortest_so_far: Int) -> List<Knob> {
  proved require shortest_so_far > limit, trim.can_take(root, shortest_so_far)
  claim if succeeds { 0 < duration(root, result) <= limit }
  claim if fails refusal {
    limit < refusal.shortest <= shortest_so_far and trim.can_take(root, refusal.shortest)
  }

  var shortest = shortest_so_far

  // Where nothing takes turns, no version is shorter than the one with every block at its minimum.
  if not root.has_rotation() and knobs.all(knob => knob.kept == knob.fewest) {
    fail OutOfReach { shortest }
  }

  for favorite in knobs.sorted_by(knob => -Int(knob.priority)) {
    path = edits.path_to(root, favorite.id).map(block => block.id)
    var attempt = knobs.map(knob => if path.has(knob.id) {
      Knob { ..knob, fewest: max(knob.fewest, min(knob.cycle, knob.written)), kept: knob.written }
    } else {
      Knob { ..knob, kept: knob.fewest }
    })

    seconds = cut_until_it_fits(root, edit attempt, limit)
    if seconds == 0 { continue }
    if seconds <= limit { return attempt }
    shortest = min(shortest, seconds)
  }

  fail OutOfReach { shortest }
}

// Returns the new duration, or none if no more can be cut. A workout is never cut to nothing.
fn cut_one(root: Block, edit knobs: List<Knob>) -> Int? {
  claim if result is some(seconds) { seconds > 0 and seconds == duration(root, knobs) }
  claim if result is none { identical(knobs, old knobs) }
  claim if are_knobs_of(old knobs, root) { are_knobs_of(knobs, root) }
  claim if has_core(root) and result is none {
    every knob in knobs { knob.kept <= knob.fewest }
  }

  claim every spared: Priority {
    if has_core(root) and are_whole_from(old knobs, spared) {
      are_whole_from(knobs, spared) or are_spent_below(old knobs, spared)
    }
  }

  order = positions(knobs)
    .filter(at => knobs[at].kept > knobs[at].fewest)
    .sorted_by(at => knobs[at].rank(knobs[at].with_less(), at))
  for at in order {
    before = knobs[at].kept
    knobs[at].kept = knobs[at].with_less()
    seconds = duration(root, knobs)
    if seconds > 0 { return seconds }
    knobs[at].kept = before
  }

  none
}

// The last cut may have freed more time than was needed, so rounds go back in while they fit,
// starting with those that matter most. Returns whether any did.
fn give_back(root: Block, edit knobs: List<Knob>, limit: Int) -> Bool {
  claim identical(knobs, old knobs) or 0 < duration(root, knobs) <= limit
  claim if are_knobs_of(old knobs, root) { are_knobs_of(knobs, root) }
  claim every spared: Priority {
    if are_whole_from(old knobs, spared) { are_whole_from(knobs, spared) }
  }

  var waiting = positions(knobs), has_given = false
  loop {
    waiting.retain(at => knobs[at].kept < knobs[at].written)
    next = copy (waiting.max_by(at => knobs[at].rank(knobs[at].kept, at)) else return has_given)
    before = knobs[next].kept
    knobs[next].kept = knobs[next].with_more()
    if 0 < duration(root, knobs) <= limit {
      has_given = true
    } else {
      knobs[next].kept = before
      waiting.retain(at => at != next)
    }
  }
}

// A cut that a wait has filled usually goes back a round at a time. But where blocks alternate, one
// more round can run over though several more wouldn't. Returns whether such a cut was undone.
fn undo_idle_cut(root: Block, edit knobs: List<Knob>) -> Bool {
  claim identical(knobs, old knobs) or 0 < duration(root, knobs) <= duration(root, old knobs)
  claim if are_knobs_of(old knobs, root) { are_knobs_of(knobs, root) }
  claim every spared: Priority {
    if are_whole_from(old knobs, spared) { are_whole_from(knobs, spared) }
  }

  if not root.has_interval() { return false }
  seconds = duration(root, knobs)
  for at in positions(knobs).sorted_by(it => -Int(knobs[it].priority)) {
    block = edits.find(root, knobs[at].id) else panic("a knob is a block's")
    if not block.has_rotation() { continue }
    before = knobs[at].kept
    while knobs[at].kept < knobs[at].written {
      knobs[at].kept = knobs[at].with_more()
      if 0 < duration(root, knobs) <= seconds { return true }
    }

    knobs[at].kept = before
  }

  false
}

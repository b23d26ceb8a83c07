// The first two stages of shortening, which take rounds out until the workout fits.
import ./edits
import ./knobs { Knob, duration, positions }
import ./outline { Block, Priority }
import ./priorities { are_knobs_of, are_spent_below, are_whole_from, has_core, seconds_below }
import ./trim

// No allowed trimming that the search tried brings the workout under `shortest` seconds.
pub data OutOfReach { shortest: Int }

// Returns the shortest duration on the way, which is over the limit if the cuts ran out.
pub fn cut_by_priority(root: Block, edit knobs: List<Knob>, limit: Int) -> Int {
  claim trim.can_take(root, result)
  claim if result <= limit { result == duration(root, knobs) }
  claim if are_knobs_of(old knobs, root) and are_whole_from(old knobs, :low) {
    result > 0 or seconds_below(root, :low) == 0
  }

  spec is_ordinary = are_knobs_of(old knobs, root) and has_core(root)
  claim if is_ordinary { are_knobs_of(knobs, root) }
  claim every spared: Priority {
    if is_ordinary and are_whole_from(old knobs, spared) and seconds_below(root, spared) <= limit {
      result <= limit and are_whole_from(knobs, spared)
    }
  }

  claim if is_ordinary and result > limit { result <= seconds_below(root, :protected) }

  var shortest = duration(root, knobs)
  while shortest > limit {
    invariant shortest <= duration(root, knobs)
    invariant if is_ordinary { are_knobs_of(knobs, root) }
    invariant every spared: Priority {
      if is_ordinary
          and are_whole_from(old knobs, spared)
          and seconds_below(root, spared) <= limit {
        are_whole_from(knobs, spared)
      }
    }

    seconds = cut_one(root, edit knobs) else break
    shortest = min(shortest, seconds)
  }

  shortest
}

// Returns the new duration, or none if no more can be cut. A workout is never cut to nothing.
fn cut_one(root: Block, edit knobs: List<Knob>) -> Int? {
  claim if result is some(seconds) { seconds > 0 and seconds == duration(root, knobs) }
  claim if result is none { identical(knobs, old knobs) }
  claim if are_knobs_of(old knobs, root) { are_knobs_of(knobs, root) }
  claim if has_core(root) and result is none {
    every knob in knobs { knob.kept <= knob.fewest }
  }

  claim every spared: Priority {
    if has_core(root) and are_whole_from(old knobs, spared) {
      are_whole_from(knobs, spared) or are_spent_below(old knobs, spared)
    }
  }

  order = positions(knobs)
    .filter(at => knobs[at].kept > knobs[at].fewest)
    .sorted_by(at => knobs[at].rank(knobs[at].with_less(), at))
  for at in order {
    before = knobs[at].kept
    knobs[at].kept = knobs[at].with_less()
    seconds = duration(root, knobs)
    if seconds > 0 { return seconds }
    knobs[at].kept = before
  }

  none
}

// Cutting by priority can miss a version that fits. If every block may be left out, the last one
// standing may be the longest, and a cut in a rotation can move an exercise to a higher rung. So
// each block gets a try in which it stays in, and only it and those around it begin untrimmed.
pub fn favor_each_in_turn(
  root: Block,
  knobs: [Knob],
  limit: Int,
  shortest_so_far: Int,
) -> List<Knob> {
  proved require shortest_so_far > limit, trim.can_take(root, shortest_so_far)
  claim if succeeds { 0 < duration(root, result) <= limit }
  claim if fails refusal {
    limit < refusal.shortest <= shortest_so_far and trim.can_take(root, refusal.shortest)
  }

  var shortest = shortest_so_far

  // Where nothing takes turns, no version is shorter than the one with every block at its minimum.
  if not root.has_rotation() and knobs.all(knob => knob.kept == knob.fewest) {
    fail OutOfReach { shortest }
  }

  for favorite in knobs.sorted_by(knob => -Int(knob.priority)) {
    path = edits.path_to(root, favorite.id).map(block => block.id)
    var attempt = knobs.map(knob => if path.has(knob.id) {
      Knob { ..knob, fewest: max(knob.fewest, min(knob.cycle, knob.written)), kept: knob.written }
    } else {
      Knob { ..knob, kept: knob.fewest }
    })

    seconds = cut_by_priority(root, edit attempt, limit)
    if seconds == 0 { continue }
    if seconds <= limit { return attempt }
    shortest = min(shortest, seconds)
  }

  fail OutOfReach { shortest }
}

// The last stage of shortening, which puts back the rounds that didn't have to go.
import ./edits
import ./knobs { Knob, duration, positions }
import ./outline { Block, Priority }
import ./priorities { are_knobs_of, are_whole_from }

// Any round that goes back can change whose turn it is in a rotation, and so make room for another.
// So this starts again after each change, until there's none to make.
pub fn refill(root: Block, edit knobs: List<Knob>, limit: Int) {
  proved require duration(root, knobs) <= limit
  claim identical(knobs, old knobs) or 0 < duration(root, knobs) <= limit
  claim if are_knobs_of(old knobs, root) { are_knobs_of(knobs, root) }
  claim every spared: Priority {
    if are_whole_from(old knobs, spared) { are_whole_from(knobs, spared) }
  }

  loop {
    has_given = give_back(root, edit knobs, limit)
    if has_given { continue }
    has_undone = undo_idle_cut(root, edit knobs)
    if not has_undone { return }
  }
}

// The last cut may have freed more time than was needed, so rounds go back in while they fit,
// starting with those that matter most. Returns whether any did.
fn give_back(root: Block, edit knobs: List<Knob>, limit: Int) -> Bool {
  claim identical(knobs, old knobs) or 0 < duration(root, knobs) <= limit
  claim if are_knobs_of(old knobs, root) { are_knobs_of(knobs, root) }
  claim every spared: Priority {
    if are_whole_from(old knobs, spared) { are_whole_from(knobs, spared) }
  }

  var waiting = positions(knobs), has_given = false
  loop {
    waiting.retain(at => knobs[at].kept < knobs[at].written)
    next = copy (waiting.max_by(at => knobs[at].rank(knobs[at].kept, at)) else return has_given)
    before = knobs[next].kept
    knobs[next].kept = knobs[next].with_more()
    if 0 < duration(root, knobs) <= limit {
      has_given = true
    } else {
      knobs[next].kept = before
      waiting.retain(at => at != next)
    }
  }
}

// A cut that a wait has filled usually goes back a round at a time. But where blocks alternate, one
// more round can run over though several more wouldn't. Returns whether such a cut was undone.
fn undo_idle_cut(root: Block, edit knobs: List<Knob>) -> Bool {
  claim identical(knobs, old knobs) or 0 < duration(root, knobs) <= duration(root, old knobs)
  claim if are_knobs_of(old knobs, root) { are_knobs_of(knobs, root) }
  claim every spared: Priority {
    if are_whole_from(old knobs, spared) { are_whole_from(knobs, spared) }
  }

  if not root.has_interval() { return false }
  seconds = duration(root, knobs)
  for at in positions(knobs).sorted_by(it => -Int(knobs[it].priority)) {
    block = edits.find(root, knobs[at].id) else panic("a knob is a block's")
    if not block.has_rotation() { continue }
    before = knobs[at].kept
    while knobs[at].kept < knobs[at].written {
      knobs[at].kept = knobs[at].with_more()
      if 0 < duration(root, knobs) <= seconds { return true }
    }

    knobs[at].kept = before
  }

  false
}

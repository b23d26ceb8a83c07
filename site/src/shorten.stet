// Shortens a workout to fit a session, by taking out rounds in the order of the coach's priorities.
// The search has three stages:
//
// 1. It cuts by priority, until the workout fits.
// 2. If the cuts run out first, it tries again with each block in turn as the one that stays. If
//    none of those fits either, it fails with OutOfReach.
// 3. It puts back the rounds that didn't have to go.
import ./balance
import ./breaks
import ./context { Context }
import ./cutting { cut_by_priority, favor_each_in_turn }
import ./edits
import ./efforts { of_block }
import ./knobs { knobs_of, version }
import ./outline { Block, Priority }
import ./priorities { are_knobs_of, has_core, seconds_below, spares }
import ./protection
import ./refilling { refill }
import ./timeline { Timeline }
import ./trim

pub data Shortened { root: Block, timeline: Timeline }

pub fn to_fit(root: Block, limit: Int) -> Shortened {
  claim if succeeds { result.timeline.seconds <= limit }
  claim if succeeds { trim.is_trim_of(result.root, root) }
  claim if succeeds {
    identical(result.timeline.efforts(), of_block(result.root, Context {}))
  }

  claim if succeeds { result.timeline.seconds == breaks.duration(result.root) }
  claim if succeeds {
    result.timeline.rests_are(breaks.of_block(result.root, Context {}))
  }

  claim if succeeds { balance.is_balanced(result.timeline.efforts()) }
  claim if succeeds {
    protection.is_kept(result.timeline.efforts(), of_block(root, Context {}))
  }

  // A refusal names the length of a version that the coach allows, which doesn't fit.
  claim if fails refusal {
    refusal.shortest > limit and trim.can_take(root, refusal.shortest)
  }

  // If it's enough to trim the lower priorities, then it's not refused, and only they lose rounds.
  spec is_ordinary = edits.has_distinct_ids(root) and has_core(root)
  claim every spared: Priority {
    if is_ordinary and seconds_below(root, spared) <= limit {
      succeeds and spares(result.root, root, spared, :normal)
    }
  }

  // With every block at its minimum, it still takes at least as long as a refusal says.
  claim if is_ordinary and fails refusal { refusal.shortest <= seconds_below(root, :protected) }

  // A workout is never trimmed to nothing.
  claim if succeeds and edits.has_distinct_ids(root) and breaks.duration(root) > 0 {
    result.timeline.seconds > 0
  }

  var knobs = knobs_of(root)
  prove if edits.has_distinct_ids(root) { are_knobs_of(knobs, root) } by {
    priorities.knobs_are_distinct(root, :normal, :both)
  }

  proof priorities.nothing_is_below_the_lowest(root, :normal, :both)
  shortest = cut_by_priority(root, edit knobs, limit)
  if shortest > limit { knobs = favor_each_in_turn(root, knobs, limit, shortest) }
  refill(root, edit knobs, limit)

  short = version(root, knobs)
  proof protection.block_is_kept(short, root, Context {})
  Shortened { root: short, timeline: Timeline.of(short) }
}

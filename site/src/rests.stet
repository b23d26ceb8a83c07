// When several nested blocks end together, only the longest of their rests is taken. A round's wait
// is one more of those rests.
import ./unroll { Bout, Lap }

// A rest that falls due, because the exercise or a round of the block with this name has ended.
pub data Ending { name: Text, seconds: Int, is_wait: Bool = false }

// The rests that fall due between two sets, from the outermost block to the exercise itself. A
// round has ended if the next set isn't in it.
pub fn endings(bout: Bout, next: Bout) -> List<Ending> {
  var found = List<Ending>()
  for lap in bout.laps {
    if next.laps.has(lap) { continue }
    if lap.interval is not none {
      found.push(Ending { name: lap.name, seconds: wait(bout, lap), is_wait: true })
    }

    found.push(Ending { name: lap.name, seconds: lap.rest })
  }

  found + [Ending { name: bout.effort.work.name, seconds: bout.rest }]
}

// What's left of a round's interval when this set ends.
pub fn wait(bout: Bout, lap: Lap) -> Int {
  claim result
    == if lap.interval is some(interval) {
      max(lap.start + interval - bout.start - bout.effort.work.seconds, 0)
    } else {
      0
    }

  interval = lap.interval else return 0
  left_at_start = interval - (bout.start - lap.start)
  left_at_start - min(left_at_start, bout.effort.work.seconds)
}

// The rest that a round calls for, if it ends with this set.
pub fn after(bout: Bout, lap: Lap) -> Int { max(lap.rest, wait(bout, lap)) }

pub fn between(bout: Bout, next: Bout) -> Int {
  // No rest that's due is cut short.
  claim result >= bout.rest
  claim every lap in bout.laps { next.laps.has(lap) or result >= after(bout, lap) }

  // The rest is one of those that are due, and never several added together.
  claim result == bout.rest
    or any lap in bout.laps { not next.laps.has(lap) and result == after(bout, lap) }

  var longest: Int = bout.rest
  for lap in bout.laps {
    due = after(bout, lap)
    if due > longest and not next.laps.has(lap) { longest = due }
  }

  longest
}

// The rest that a set calls for when its rounds end, from this level inward.
pub fn longest_from(bout: Bout, level: Int) -> Int {
  claim is_longest(result, bout, level)

  var longest: Int = bout.rest
  for lap in bout.laps {
    if lap.level >= level { longest = max(longest, after(bout, lap)) }
  }

  longest
}

// This is the longest of the set's own rest, and those of its rounds from this level inward.
pub spec fn is_longest(rest: Int, bout: Bout, level: Int) -> Bool {
  rest >= bout.rest
    and every lap in bout.laps { lap.level < level or rest >= after(bout, lap) }
    and (rest == bout.rest
      or any lap in bout.laps { lap.level >= level and rest == after(bout, lap) })
}

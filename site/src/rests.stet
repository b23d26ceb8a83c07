// When several nested blocks end together, only the longest of their rests is taken.
import ./outline { Rest }
import ./unroll { Bout }

// A rest that falls due, because the exercise or a round of the block with this name has ended.
pub data Ending { name: Text, seconds: Rest }

// The rests that fall due between two sets, from the outermost block to the exercise itself. A
// round has ended if the next set isn't in it.
pub fn endings(bout: Bout, next: Bout) -> List<Ending> {
  ended = bout.laps.filter(lap => not next.laps.has(lap))
  rounds = ended.map(lap => Ending { name: lap.name, seconds: lap.rest })
  rounds + [Ending { name: bout.effort.work.name, seconds: bout.rest }]
}

pub fn between(bout: Bout, next: Bout) -> Rest {
  // No rest that's due is cut short.
  claim result >= bout.rest
  claim every lap in bout.laps { next.laps.has(lap) or result >= lap.rest }

  // The rest is one of those that are due, and never several added together.
  claim result == bout.rest
    or any lap in bout.laps { not next.laps.has(lap) and result == lap.rest }

  var longest = bout.rest
  for lap in bout.laps {
    if lap.rest > longest and not next.laps.has(lap) { longest = lap.rest }
  }

  longest
}

// The rest that a set calls for when its rounds end, from this level inward.
pub fn longest_from(bout: Bout, level: Int) -> Rest {
  claim is_longest(result, bout, level)

  var longest = bout.rest
  for lap in bout.laps {
    if lap.level >= level { longest = max(longest, lap.rest) }
  }

  longest
}

// This is the longest of the set's own rest, and those of its rounds from this level inward.
pub spec fn is_longest(rest: Int, bout: Bout, level: Int) -> Bool {
  rest >= bout.rest
    and every lap in bout.laps { lap.level < level or rest >= lap.rest }
    and (rest == bout.rest or any lap in bout.laps { lap.level >= level and rest == lap.rest })
}

// The rounds that take longer than their intervals.
import ./laps { are_in_time, end_of }
import ./rests
import ./timeline { Timeline }
import ./unroll { Bout, Lap }

pub data Overrun { lap: Lap, seconds: Int }

pub fn of(timeline: Timeline) -> List<Overrun> {
  spec sets = timeline.bouts()
  claim are_listed(sets, sets.size, result)

  // They're in order of their starts, with the outer one first if two start together.
  claim every at in 1..result.size {
    (result[at - 1].lap.start, result[at - 1].lap.level)
      <= (result[at].lap.start, result[at].lap.level)
  }

  // The class is never started early, nor late without the coach being told. Every timeline that's
  // made from an outline is proved to be in time.
  claim if are_in_time(sets) {
    every at in 1..sets.size {
      every lap in sets[at - 1].laps { keeps_the_clock(sets[at - 1], sets[at], lap, result) }
    }
  }

  bouts = timeline.sets()
  var found = List<Overrun>()
  for at in 0..bouts.size {
    invariant are_listed(sets, at, found)

    found.append(ending_at(bouts, at))
  }

  listed = found.sorted_by(overrun => (overrun.lap.start, overrun.lap.level))
  prove are_listed(sets, sets.size, listed)
  prove every at in 1..sets.size {
    every lap in sets[at - 1].laps {
      if are_in_time(sets) { keeps_the_clock(sets[at - 1], sets[at], lap, listed) }
    }
  } by {
    delays_are_listed(sets, listed, at)
  }

  listed
}

proof fn delays_are_listed(sets: [Bout], listed: [Overrun], at: Int) {
  require 0 < at < sets.size, are_listed(sets, sets.size, listed)
  claim every lap in sets[at - 1].laps {
    if are_in_time(sets) { keeps_the_clock(sets[at - 1], sets[at], lap, listed) }
  }

  if not are_in_time(sets) { return }
  (bout, next) = (sets[at - 1], sets[at])

  // No outer round has ended, so the rest that's taken is the one that counts against this round.
  prove every lap in bout.laps {
    if ends_alone(bout, next, lap) {
      rests.between(bout, next) == rests.longest_from(bout, lap.level)
    }
  }

  // A round ends only once, so it can't be listed with any other time.
  prove every lap in bout.laps {
    every other in 0..sets.size {
      if not next.laps.has(lap) and sets[other].laps.has(lap) and other != at - 1 {
        other < at - 1 and sets[other + 1].laps.has(lap)
      }
    }
  }
}

// Of the rounds that end in the first `count` sets, just those that run over are listed.
spec fn are_listed(sets: [Bout], count: Int, listed: [Overrun]) -> Bool {
  require 0 <= count <= sets.size

  every late in listed {
    late.seconds > 0 and any at in 0..count {
      sets[at].laps.has(late.lap) and late.seconds == seconds_over(sets, at, late.lap)
    }
  }
    and every at in 0..count {
      every lap in sets[at].laps { is_listed(listed, lap, seconds_over(sets, at, lap)) }
    }
}

// The round ends and those around it go on, as they do before its block's next round.
spec fn ends_alone(bout: Bout, next: Bout, lap: Lap) -> Bool {
  not next.laps.has(lap)
    and every outer in bout.laps { outer.level >= lap.level or next.laps.has(outer) }
}

// The next set starts one interval after the round did, plus just the time that's listed.
spec fn keeps_the_clock(bout: Bout, next: Bout, lap: Lap, listed: [Overrun]) -> Bool {
  interval = lap.interval else return true
  if not ends_alone(bout, next, lap) { return true }
  delay = next.start - lap.start - interval
  delay >= 0
    and is_listed(listed, lap, delay)
    and every late in listed { late.lap != lap or late.seconds == delay }
}

spec fn is_listed(listed: [Overrun], lap: Lap, seconds: Int) -> Bool {
  seconds <= 0 or any late in listed { late.lap == lap and late.seconds == seconds }
}

// A round takes from its start to the end of the rest that it and the blocks inside it call for,
// or to the end of the workout. This is 0 for any set but the round's last.
spec fn seconds_over(sets: [Bout], at: Int, lap: Lap) -> Int {
  require 0 <= at < sets.size

  interval = lap.interval else return 0
  taken = end_of(sets[at]) - lap.start
  if at == sets.size - 1 { return max(taken - interval, 0) }
  if sets[at + 1].laps.has(lap) { return 0 }
  max(taken + rests.longest_from(sets[at], lap.level) - interval, 0)
}

fn ending_at(bouts: [read Bout], at: Size) -> List<Overrun> {
  require at < bouts.size
  claim every late in result {
    bouts[at].laps.has(late.lap) and 0 < late.seconds == seconds_over(bouts, at, late.lap)
  }

  claim every lap in bouts[at].laps { is_listed(result, lap, seconds_over(bouts, at, lap)) }

  rounds = bouts[at].laps.map(lap => Overrun { lap, seconds: excess(bouts, at, lap) })
  rounds.filter(round => round.seconds > 0)
}

// How far a round runs over, if it ends with the set at this position. A rest that comes from a
// block around it isn't its fault.
fn excess(bouts: [read Bout], at: Size, lap: Lap) -> Int {
  require at < bouts.size
  claim result == seconds_over(bouts, at, lap)

  interval = lap.interval else return 0
  is_last = at + 1 == bouts.size
  if not is_last and bouts[at + 1].laps.has(lap) { return 0 }
  rest = if is_last { 0 } else { rests.longest_from(bouts[at], lap.level) }
  max(bouts[at].end() + rest - lap.start - interval, 0)
}

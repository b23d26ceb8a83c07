// The rounds that take longer than their intervals.
import ./rests
import ./timeline { Timeline }
import ./unroll { Bout, Lap }

pub data Overrun { lap: Lap, seconds: Int }

// They're in order of their starts, with the outer one first if two start together.
pub fn of(timeline: Timeline) -> List<Overrun> {
  bouts = timeline.steps.filter_map(step => step.bout())
  var found = List<Overrun>()
  for at, bout in bouts {
    for lap in bout.laps {
      seconds = excess(bouts, at, lap)
      if seconds > 0 { found.push(Overrun { lap, seconds }) }
    }
  }

  found.sorted_by(overrun => (overrun.lap.start, overrun.lap.level))
}

// How far a round runs over, if it ends with the set at this position. A rest that comes from a
// block around it isn't its fault.
fn excess(bouts: [Bout], at: Size, lap: Lap) -> Int {
  interval = lap.interval else return 0
  is_last = at + 1 == bouts.size
  if not is_last and bouts[at + 1].laps.has(lap) { return 0 }
  rest = if is_last { 0 } else { rests.longest_from(bouts[at], lap.level) }
  max(bouts[at].end() + rest - lap.start - interval, 0)
}

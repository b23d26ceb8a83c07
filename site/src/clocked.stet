// What the timer says of the round on the clock that's under way.
import ./context { Effort }
import ./timeline { Timeline }
import ./unroll { Lap }

// Sets that are alike and follow one another. `end` is the second at which the last of them ends.
pub data Run { effort: Effort, count: Int, end: Int }

// What the timer shows of a round. `closes_at` is the second at which its interval is up.
pub data Board { lap: Lap, closes_at: Int, runs: List<Run> }

// The innermost round on the clock that this step is in. A rest goes with the set before it.
pub fn board_at(timeline: Timeline, position: Size) -> Board? {
  bout = timeline.steps[position].bout()
    else timeline.steps[position - 1].bout()
    else panic("a rest always follows a set")
  lap = try bout.clocked_lap()
  Board { lap, closes_at: lap.start + try lap.interval, runs: runs_in(timeline, lap) }
}

fn runs_in(timeline: Timeline, lap: Lap) -> List<Run> {
  var runs = List<Run>()
  for bout in timeline.sets() {
    if not bout.laps.has(lap) { continue }
    if runs.last()?.effort != bout.effort {
      runs.push(Run { effort: bout.effort, count: 0, end: 0 })
    }

    edit run = runs[runs.size - 1]
    run.count += 1
    run.end = bout.end()
  }

  runs
}

pub fn Board.seconds_left(self, second: Int) -> Int { max(@closes_at - second, 0) }

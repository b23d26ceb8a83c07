// When the timer beeps. Three short beeps lead up to a long one, which starts the next step.
import ./timeline { Step, Timeline }

pub table Signal | hertz: F64 | seconds: F64 {
  countdown      | 660.0      | 0.15
  next_step      | 990.0      | 0.6
  finish         | 1320.0     | 1.2
}

// The beep for the timer's move from one second to another. If that isn't the next, the browser had
// stopped the page, and what fell due meanwhile is dropped.
pub fn due(timeline: Timeline, before: Int, second: Int) -> Signal? {
  spec is_on_time = 0 <= before and second == before + 1
  spec is_going = is_on_time and second < timeline.seconds
  spec has_begun = any at, step in timeline.steps {
    step.start == second and (at == 0 or not ends_silently(timeline.steps, at - 1))
  }

  spec is_ending = any at, step in timeline.steps {
    second < step.start + step.seconds <= second + 3 and not ends_silently(timeline.steps, at)
  }

  // A class goes by the beeps, so each one is given in its own second, and in no other.
  claim (result == :finish) == (is_on_time and second == timeline.seconds)
  claim (result == :next_step) == (is_going and has_begun)
  claim (result == :countdown) == (is_going and is_ending and not has_begun)

  if before < 0 or second != before + 1 or second > timeline.seconds { return none }
  if second == timeline.seconds { return :finish }
  steps = timeline.steps
  for at, step in steps {
    if step.start == second and (at == 0 or not ends_silently(steps, at - 1)) { return :next_step }
  }

  for at, step in steps {
    if second < step.end() <= second + 3 and not ends_silently(steps, at) { return :countdown }
  }

  none
}

// On the clock, athletes count reps at their own speed, so a beep would only hurry them.
fn ends_silently(steps: [Step], at: Size) -> Bool {
  require at < steps.size
  claim result
    == (steps[at].activity is :work(bout)
      and bout.effort.work.reps is not none
      and bout.clocked_lap() is some(lap)
      and at + 1 < steps.size
      and if steps[at + 1].activity is :work(next) {
        next.effort.work.reps is not none and next.clocked_lap() == lap
      })

  // A set that's off the clock keeps its beeps, and so does one that leads into the next round.
  claim if result and steps[at].activity is :work(bout) {
    any lap in bout.laps {
      lap.interval is not none and if steps[at + 1].activity is :work(next) { next.laps.has(lap) }
    }
  }

  :work(bout) = steps[at].activity else return false
  lap = bout.clocked_lap() else return false
  if bout.effort.work.reps is none or at + 1 == steps.size { return false }
  :work(next) = steps[at + 1].activity else return true
  next.effort.work.reps is not none and next.clocked_lap() == lap
}

// When the timer beeps. Three short beeps lead up to a long one, which starts the next step.
import ./timeline { Timeline }

pub table Signal | hertz: F64 | seconds: F64 {
  countdown      | 660.0      | 0.15
  next_step      | 990.0      | 0.6
  finish         | 1320.0     | 1.2
}

// The beep for the timer's move from one second to a later one. That's not always the next, since
// a browser may wake a tab in the background late.
pub fn due(timeline: Timeline, before: Int, second: Int) -> Signal? {
  spec is_going = before < second < timeline.seconds
  spec has_begun = any step in timeline.steps { before < step.start <= second }
  spec is_ending = any step in timeline.steps { second < step.start + step.seconds <= second + 3 }
  claim (result == :finish) == (before < second and timeline.seconds <= second)
  claim (result == :next_step) == (is_going and has_begun)
  claim (result == :countdown) == (is_going and is_ending and not has_begun)

  if second <= before { return none }
  if second >= timeline.seconds { return :finish }
  if timeline.steps.any(step => before < step.start <= second) { return :next_step }
  if timeline.steps.any(step => second < step.end() <= second + 3) { return :countdown }
  none
}

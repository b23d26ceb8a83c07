import ./helpers { hold, workout }
import ./outline { Block }

// A takes 10 s, a rest 2 s and B 5 s.
fn short_rest() -> Timeline {
  Timeline.of(workout([Block { ..hold("A", 10), rest: 2 }, hold("B", 5)]))
}

test "a step too short for a whole countdown still begins with a long beep" {
  heard = List.filled_by(17, at => due(short_rest(), at, at + 1)?.name else "-")
  expect heard[5..] == [
    "-", "countdown", "countdown", "countdown", "next_step", "countdown", "next_step", "-",
    "countdown", "countdown", "countdown", "finish",
  ]
}

test "a timer that wakes late still announces the step that it has reached" {
  expect due(short_rest(), 11, 13) == :next_step
  expect due(short_rest(), 2, 4) is none
}

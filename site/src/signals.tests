import ./cases { every_minute }
import ./helpers { circuit, hold, on_clock, reps, workout }
import ./outline { Block }

// A takes 10 s, a rest 2 s and B 5 s.
fn short_rest() -> Timeline {
  Timeline.of(workout([Block { ..hold("A", 10), rest: 2 }, hold("B", 5)]))
}

test "a step too short for a whole countdown still begins with a long beep" {
  heard = List.filled_by(17, at => due(short_rest(), at, at + 1)?.name else "-")
  expect heard[5..] == [
    "-", "countdown", "countdown", "countdown", "next_step", "countdown", "next_step", "-",
    "countdown", "countdown", "countdown", "finish",
  ]
}

test "a timer that wakes late drops the beeps that it missed, even the finish" {
  expect due(short_rest(), 11, 13) is none
  expect due(short_rest(), 2, 4) is none
  expect due(short_rest(), 16, 30) is none and due(short_rest(), 17, 18) is none
}

// Each beep up to this second: "." for a short one, "-" for a long one and "!" for the finish.
fn beeps(children: [Block], seconds: Int) -> Text {
  timeline = Timeline.of(workout(children))
  var heard = List<Text>()
  for second in 1..=seconds {
    match due(timeline, second - 1, second) else continue {
      :countdown => heard.push("{second}.")
      :next_step => heard.push("{second}-")
      :finish => heard.push("{second}!")
    }
  }

  heard.join(" ")
}

test "on the clock, a counted set ends silently before a rest or another of its round" {
  swing = reps("Swing", 10)
  expect beeps([every_minute([swing])], 90) == "57. 58. 59. 60-"
  expect beeps([every_minute([swing, reps("Squat", 10)])], 90) == "57. 58. 59. 60-"
  expect beeps([Block { ..every_minute([swing, reps("Squat", 5)]), rest: 5 }], 60)
    == "32. 33. 34. 35- 57. 58. 59. 60-"
}

test "every other step keeps its beeps" {
  swing = reps("Swing", 10)
  expect beeps([every_minute([hold("Swing", 30)])], 60) == "27. 28. 29. 30- 57. 58. 59. 60-"
  expect beeps([every_minute([swing, hold("Plank", 10)])], 40) == "27. 28. 29. 30- 37. 38. 39. 40-"
  expect beeps([swing, every_minute([swing])], 60) == "27. 28. 29. 30-"
  expect beeps([on_clock(30, swing), swing], 30) == "27. 28. 29. 30-"
  expect beeps([on_clock(60, swing)], 30) == "27. 28. 29. 30!"
}

test "where intervals nest, the start of each inner round is heard" {
  inner = on_clock(15, circuit("Inner", 2, [reps("B", 2), reps("C", 3)]))
  expect beeps([on_clock(100, circuit("Outer", 2, [reps("A", 5), inner, reps("D", 5)]))], 100)
    == "12. 13. 14. 15- 27. 28. 29. 30- 42. 43. 44. 45- 97. 98. 99. 100-"
}

test "a wait that's shorter than a countdown still ends with a whole one" {
  expect beeps([on_clock(32, Block { ..reps("Swing", 10), rounds: 2 })], 32) == "29. 30. 31. 32-"
}

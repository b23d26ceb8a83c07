// How times and amounts are written on the page.

// A time as a stopwatch shows it, such as 4:05 or 1:02:30.
pub fn clock(seconds: Int) -> Text {
  minutes = seconds / 60
  ending = (seconds % 60).zero_pad(2)
  if minutes < 60 {
    "{minutes}:{ending}"
  } else {
    "{minutes / 60}:{(minutes % 60).zero_pad(2)}:{ending}"
  }
}

expect clock(0) == "0:00"
expect clock(245) == "4:05"
expect clock(3599) == "59:59"
expect clock(3600) == "1:00:00"
expect clock(3750) == "1:02:30"

pub fn rounds(count: Int) -> Text { count.with_noun("round", "rounds") }

// How times and amounts are written on the page.
import ./context { Work }
import ./outline { Side }
import ./overruns { Overrun }
import ./rests { Ending }
import ./unroll { Bout }

// A time as a stopwatch shows it, such as 4:05 or 1:02:30.
pub fn clock(seconds: Int) -> Text {
  minutes = seconds / 60
  ending = (seconds % 60).zero_pad(2)
  if minutes < 60 {
    "{minutes}:{ending}"
  } else {
    "{minutes / 60}:{(minutes % 60).zero_pad(2)}:{ending}"
  }
}

expect clock(0) == "0:00"
expect clock(245) == "4:05"
expect clock(3599) == "59:59"
expect clock(3600) == "1:00:00"
expect clock(3750) == "1:02:30"

pub fn rounds(count: Int) -> Text { count.with_noun("round", "rounds") }

pub fn reps(count: Int) -> Text { count.with_noun("rep", "reps") }

pub fn sets(count: Int) -> Text { count.with_noun("set", "sets") }

pub fn interval(seconds: Int) -> Text { "every {clock(seconds)}" }

pub const switching = "switching sides"

// What's said of an alternating block whose cycle has this many rounds.
pub fn whole_cycles(cycle: Int) -> Text {
  if cycle == 0 { return "Trimmed by whole cycles." }
  "Trimmed by whole cycles of {rounds(cycle)}."
}

expect whole_cycles(0) == "Trimmed by whole cycles."
expect whole_cycles(1) == "Trimmed by whole cycles of 1 round."

pub table side(side: Side) -> Str {
  :both  => ""
  :left  => "Left"
  :right => "Right"
}

pub fn amount(work: Work) -> Text {
  if work.reps is some(count) { reps(count) } else { "{work.seconds} s" }
}

// Where a set is in the outline, such as "The climb 2/4 › One arm".
pub fn place(bout: Bout) -> Text {
  var parts = List<Text>()
  for level, lap in bout.laps {
    count = "{lap.round + 1}/{lap.rounds}"
    if level == bout.laps.size - 1 {
      if lap.rounds > 1 { parts.push("set {count}") }
    } else if level > 0 {
      parts.push(if lap.rounds > 1 { "{lap.name} {count}" } else { lap.name })
    }
  }

  parts.join(" › ")
}

// Why a rest is as long as it is. Of equal rests, the outermost block's is named first.
pub fn reason(endings: [Ending]) -> Text {
  due = endings.filter(ending => ending.seconds > 0).sorted_by(ending => -ending.seconds)
  if due is [only] {
    return "{if only.is_wait { "Wait after" } else { "After" }} {only.name}"
  }

  "Longest of {due.map(ending => candidate(ending)).join(", ")}"
}

fn candidate(ending: Ending) -> Text {
  "{if ending.is_wait { "wait after " } else { "" }}{ending.name} {clock(ending.seconds)}"
}

// Such as "Climb 4/5, at 3:00, runs over by 0:03".
pub fn overrun(late: Overrun) -> Text {
  round = "{late.lap.name} {late.lap.round + 1}/{late.lap.rounds}"
  "{round}, at {clock(late.lap.start)}, runs over by {clock(late.seconds)}"
}

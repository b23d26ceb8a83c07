// The clock for following along with a workout. All of its times are in milliseconds.

// Time is read from the clock and never counted in ticks, so a tab in the background doesn't lag.
pub type Stopwatch { banked: Int = 0, running_since: Int? = none }

pub fn Stopwatch.new() -> Stopwatch { Stopwatch {} }

pub fn Stopwatch.is_running(self) -> Bool { @running_since is not none }

pub fn Stopwatch.elapsed(self, now: Int) -> Int { @banked + now - (@running_since else now) }

pub fn Stopwatch.toggle(edit self, now: Int) {
  @banked = @elapsed(now)
  @running_since = if @is_running() { none } else { now }
}

pub fn Stopwatch.jump_to(edit self, elapsed: Int, now: Int) {
  @banked = elapsed
  if @is_running() { @running_since = now }
}

test "a pause and a jump lose no time" {
  var watch = Stopwatch()
  watch.toggle(1000)
  watch.toggle(1250)
  expect watch.elapsed(9000) == 250
  watch.toggle(9000)
  expect watch.elapsed(9100) == 350
  watch.jump_to(5000, 9200)
  expect watch.elapsed(9300) == 5100
}

// The clock for following along with a workout. It counts in milliseconds, as `now` does, and
// tells its place in whole seconds.

const ms_a_second = 1000

// Time is read from the clock and never counted in ticks, so a tab in the background doesn't lag.
pub type Stopwatch { banked: Int = 0, running_since: Int? = none }

pub fn Stopwatch.new() -> Stopwatch { Stopwatch {} }

pub fn Stopwatch.is_running(self) -> Bool { @running_since is not none }

fn Stopwatch.elapsed(self, now: Int) -> Int { @banked + now - (@running_since else now) }

pub fn Stopwatch.second(self, now: Int) -> Int { @elapsed(now) / ms_a_second }

// How long ago that second began.
pub fn Stopwatch.time_past_second(self, now: Int) -> Duration {
  Duration.from_ms(@elapsed(now) % ms_a_second)
}

pub fn Stopwatch.toggle(edit self, now: Int) {
  @banked = @elapsed(now)
  @running_since = if @is_running() { none } else { now }
}

pub fn Stopwatch.jump_to(edit self, second: Int, now: Int) {
  @banked = second * ms_a_second
  if @is_running() { @running_since = now }
}

test "a pause and a jump lose no time" {
  var watch = Stopwatch()
  watch.toggle(1000)
  watch.toggle(1250)
  expect watch.elapsed(9000) == 250
  watch.toggle(9000)
  expect watch.elapsed(9100) == 350
  watch.jump_to(5, 9200)
  expect watch.elapsed(9300) == 5100
  expect watch.second(10_199) == 5 and watch.time_past_second(10_199) == 999ms
}

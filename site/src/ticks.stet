// What wakes the timer to look at the clock.
import ./sound

const tick_time = 100ms

// A browser may wake a hidden tab's timers only once a minute, but it tells the page at once when a
// sound ends. So a tick is a sleep or as long a silence, whichever ends first.
pub fn wait_for_next() {
  await race(() => await sleep(tick_time), () => await sound.play_silence(tick_time))
}

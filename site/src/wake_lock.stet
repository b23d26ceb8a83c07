// Keeps the screen from going dark while the timer runs.
import browser

var is_still_needed = false

// Keeps the screen on for a few seconds. A timer that stops or goes just stops calling this.
pub fn keep_screen_on() {
  @is_still_needed = true
  hold_screen()
}

// A browser may refuse, as when the battery is low, and the timer works all the same.
action hold_screen() {
  skip if running

  if not window.navigator.supports("wakeLock") { return }
  lock = await window.navigator.wake_lock.request(type: :screen) catch _ { return }
  while @is_still_needed and not lock.released {
    @is_still_needed = false
    await sleep(5s)
  }

  await lock.release() catch _ { return }
}

// What the timer asks of the device: beeps, and a screen that stays on.
import browser
import ./signals { Signal }

// The page goes through this port, so that a test can listen in.
pub port Device {
  beep(signal: Signal)
  stay_awake()
}

pub data BrowserDevice {}

pub BrowserDevice is Device {
  fn beep(self, signal: Signal) { play(signal.hertz, signal.seconds) }

  fn stay_awake(self) { keep_screen_on() }
}

// A browser allows sound only after a click or a key press, so this is made for the first beep.
var audio: AudioContext? = none

fn play(frequency: F64, seconds: F64) {
  if @audio is none and window.supports("AudioContext") { @audio = AudioContext() }
  context = @audio else return
  now = context.current_time
  tone = OscillatorNode(context, frequency: frequency, type: :sine)
  volume = GainNode(context)
  volume.gain.set_value_at_time(0.3, now)
  volume.gain.exponential_ramp_to_value_at_time(0.001, now + seconds)
  tone.connect(volume)
  volume.connect(context.destination)
  tone.start(now)
  tone.stop(now + seconds)
}

var is_still_needed = false

// Keeps the screen on for a few seconds. A timer that stops or goes just stops calling this.
fn keep_screen_on() {
  @is_still_needed = true
  hold_screen()
}

// A browser may refuse, as when the battery is low, and the timer works all the same.
action hold_screen() {
  skip if running

  if not window.navigator.supports("wakeLock") { return }
  lock = await window.navigator.wake_lock.request(type: :screen) catch _ { return }
  while @is_still_needed and not lock.released {
    @is_still_needed = false
    await sleep(5s)
  }

  await lock.release() catch _ { return }
}

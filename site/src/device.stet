// What the timer has the device do: sound its beeps, and keep its screen on.
import ./signals { Signal }
import ./sound
import ./wake_lock

// The timer asks for these through a port, so that a test can listen in. Its ticks, and the sound
// that they run on, aren't behind the port, so a test of a hidden tab gets the real ones.
pub port Device {
  // Some browsers start the sound only during a press, so this is called in one.
  ready_sound()

  // `delay` is how long ago the beep fell due.
  beep(signal: Signal, delay: Duration)
  stay_awake()
}

pub data BrowserDevice {}

pub BrowserDevice is Device {
  fn ready_sound(self) { sound.start_silently() }

  fn beep(self, signal: Signal, delay: Duration) { sound.play(signal, Clock.now() - delay) }

  fn stay_awake(self) { wake_lock.keep_screen_on() }
}

// What the timer asks of the device: beeps, and a screen that stays on.
import browser
import ./signals { Signal }

// The page goes through this port, so that a test can listen in.
pub port Device {
  ready_sound()
  beep(signal: Signal)
  stay_awake()
}

pub data BrowserDevice {}

pub BrowserDevice is Device {
  fn ready_sound(self) { start_silently() }

  fn beep(self, signal: Signal) { play(signal.hertz, signal.seconds) }

  fn stay_awake(self) { keep_screen_on() }
}

var audio: AudioContext? = none
var last_volume: GainNode? = none

// A browser can suspend or close the page's sound at any time. One that insists on a press to start
// it again may leave this waiting until then.
fn running_audio() -> AudioContext? {
  if not window.supports("AudioContext") { return none }
  if @audio is none or @audio?.state == :closed { @audio = AudioContext() }
  context = try @audio
  if context.state == :running { return context }

  // A tone that was cut short would go on from where it stopped.
  if @last_volume is some(volume) { volume.disconnect() }
  await context.resume() catch _ { return none }
  context
}

// A beep that's still waiting is dropped, so that the press itself makes no sound.
action start_silently() {
  restart if running

  play.stop()
  _ = await running_audio()
}

action play(frequency: F64, seconds: F64) {
  restart if running

  due = Clock.now()
  context = await running_audio() else return

  // A beep this late would mark the wrong second.
  if Clock.now() - due >= 1s { return }
  now = context.current_time
  tone = OscillatorNode(context, frequency: frequency, type: :sine)
  volume = GainNode(context)
  volume.gain.set_value_at_time(0.3, now)
  volume.gain.exponential_ramp_to_value_at_time(0.001, now + seconds)
  tone.connect(volume)
  volume.connect(context.destination)
  tone.start(now)
  tone.stop(now + seconds)
  @last_volume = volume
}

var is_still_needed = false

// Keeps the screen on for a few seconds. A timer that stops or goes just stops calling this.
fn keep_screen_on() {
  @is_still_needed = true
  hold_screen()
}

// A browser may refuse, as when the battery is low, and the timer works all the same.
action hold_screen() {
  skip if running

  if not window.navigator.supports("wakeLock") { return }
  lock = await window.navigator.wake_lock.request(type: :screen) catch _ { return }
  while @is_still_needed and not lock.released {
    @is_still_needed = false
    await sleep(5s)
  }

  await lock.release() catch _ { return }
}

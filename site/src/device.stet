// What the timer asks of the device: a steady tick, beeps, and a screen that stays on.
import browser
import ./signals { Signal }

const tick_time = 100ms

// A beep must be heard within its own second. This leaves it time to reach the speaker.
const most_delay = 900ms

// The page goes through this port, so that a test can listen in.
pub port Device {
  ready_sound()

  // `delay` is how long ago the beep fell due.
  beep(signal: Signal, delay: Duration)
  stay_awake()
}

pub data BrowserDevice {}

pub BrowserDevice is Device {
  fn ready_sound(self) { start_silently() }

  fn beep(self, signal: Signal, delay: Duration) { play(signal, Clock.now() - delay) }

  fn stay_awake(self) { keep_screen_on() }
}

var audio: AudioContext? = none
var last_volume: GainNode? = none

// A tone that was cut short would go on from where it stopped, whenever the sound came back.
fn drop_tone() {
  if @last_volume is some(volume) { volume.disconnect() }
}

task drop_interrupted_tones {
  restart on @audio

  context = @audio else return
  context.on_statechange(_ => if context.state != :running { drop_tone() })

  // Freezing the page stops its sound with no change of state.
  document.on("freeze", _ => drop_tone())
}

// A browser can suspend or close the page's sound at any time. One that insists on a press to start
// it again may leave this waiting until then.
fn running_audio() -> AudioContext? {
  if not window.supports("AudioContext") { return none }
  if @audio is none or @audio?.state == :closed { @audio = AudioContext() }
  context = try @audio
  if context.state == :running { return context }
  drop_tone()
  await context.resume() catch _ { return none }
  context
}

action revive_sound() {
  restart if running

  _ = await running_audio()
}

// Waits a tenth of a second. A browser may wake a hidden tab's timers only once a minute, but it
// tells the page at once when a sound ends, so this also plays that much silence.
pub fn tick() {
  await race(() => await sleep(tick_time), () => await tick_by_sound())
}

fn tick_by_sound() {
  revive_sound()
  context = @audio else return await sleep(tick_time)
  if context.state != :running {
    _ = await context.next_statechange()
    return
  }

  silence = ConstantSourceNode(context, offset: 0)
  silence.connect(context.destination)
  silence.start()
  silence.stop(context.current_time + F64(tick_time.ms()) / 1000.0)
  _ = await race(() => await silence.next_ended(), () => await context.next_statechange())
}

// A beep that's still waiting is dropped, so that the press itself makes no sound.
fn start_silently() {
  play.stop()
  revive_sound()
}

action play(signal: Signal, due: Moment) {
  restart if running

  context = await running_audio() else return
  if Clock.now() - due > most_delay { return }
  now = context.current_time
  tone = OscillatorNode(context, frequency: signal.hertz, type: :sine)
  volume = GainNode(context)
  volume.gain.set_value_at_time(0.3, now)
  volume.gain.exponential_ramp_to_value_at_time(0.001, now + signal.seconds)
  tone.connect(volume)
  volume.connect(context.destination)
  tone.start(now)
  tone.stop(now + signal.seconds)
  @last_volume = volume
}

var is_still_needed = false

// Keeps the screen on for a few seconds. A timer that stops or goes just stops calling this.
fn keep_screen_on() {
  @is_still_needed = true
  hold_screen()
}

// A browser may refuse, as when the battery is low, and the timer works all the same.
action hold_screen() {
  skip if running

  if not window.navigator.supports("wakeLock") { return }
  lock = await window.navigator.wake_lock.request(type: :screen) catch _ { return }
  while @is_still_needed and not lock.released {
    @is_still_needed = false
    await sleep(5s)
  }

  await lock.release() catch _ { return }
}

// The page's sound, which a browser can take away at any time.
import browser
import ./signals { Signal }

// A beep must be heard within its own second. This leaves it time to reach the speaker.
const most_delay = 900ms

var audio: AudioContext? = none
var last_volume: GainNode? = none

// A tone that was cut short would go on from where it stopped, whenever the sound came back.
fn drop_tone() {
  if @last_volume is some(volume) { volume.disconnect() }
}

task drop_interrupted_tones {
  restart on @audio

  context = @audio else return
  context.on_statechange(_ => if context.state != :running { drop_tone() })

  // Freezing the page stops its sound with no change of state.
  document.on("freeze", _ => drop_tone())
}

// A browser can suspend or close the page's sound at any time. One that insists on a press to start
// it again may leave this waiting until then.
fn running_audio() -> AudioContext? {
  if not window.supports("AudioContext") { return none }
  if @audio is none or @audio?.state == :closed { @audio = AudioContext() }
  context = try @audio
  if context.state == :running { return context }
  drop_tone()
  await context.resume() catch _ { return none }
  context
}

// Starts the sound again, if it has stopped.
pub action revive() {
  restart if running

  _ = await running_audio()
}

// A beep that's still waiting is dropped, so that the press itself makes no sound.
pub fn start_silently() {
  play.stop()
  revive()
}

pub action play(signal: Signal, due: Moment) {
  restart if running

  context = await running_audio() else return
  if Clock.now() - due > most_delay { return }
  now = context.current_time
  tone = OscillatorNode(context, frequency: signal.hertz, type: :sine)
  volume = GainNode(context)
  volume.gain.set_value_at_time(0.3, now)
  volume.gain.exponential_ramp_to_value_at_time(0.001, now + signal.seconds)
  tone.connect(volume)
  volume.connect(context.destination)
  tone.start(now)
  tone.stop(now + signal.seconds)
  @last_volume = volume
}

// Waits while this much silence is played, or until the sound stops or starts.
pub fn play_silence(time: Duration) {
  context = @audio else return await sleep(time)
  if context.state != :running {
    _ = await context.next_statechange()
    return
  }

  silence = ConstantSourceNode(context, offset: 0)
  silence.connect(context.destination)
  silence.start()
  silence.stop(context.current_time + F64(time.ms()) / 1000.0)
  _ = await race(() => await silence.next_ended(), () => await context.next_statechange())
}

// A timer that fills the window, for leading a class through the sequence.
import icons { Icon }
import widgets/dialog
import ./clocked
import ./device { Device }
import ./dial { Dial }
import ./icon_button { IconButton }
import ./outline { Block }
import ./round_clock { RoundClock }
import ./signals
import ./sound
import ./stopwatch { Stopwatch }
import ./ticks
import ./timeline { Timeline }
import ./unroll { Bout }
import ./words

fn read_clock() -> Int { Clock.now().ms() }

pub view Player(workout: Block, on.close) {
  // The timer keeps its own copy, so that an edit in another tab can't move it to another step.
  var root = workout
  var watch = Stopwatch()
  var now = read_clock()
  var has_sound = true

  live timeline = Timeline.of(@root)

  // The beeps go by `reached`, which runs past the end, so a finish that was missed isn't sounded.
  live reached = @watch.second(@now)
  live second = @reached.clamp(0, @timeline.seconds)
  live position = @timeline.position_at(@second)
  live board = if @position is some(at) { clocked.board_at(@timeline, at) } else { none }

  task keep_time {
    run while @watch.is_running() and @position is not none

    claim before Device.beep(_, _) { @has_sound }

    loop {
      // The next beep needs the sound, and so does the next tick of a hidden tab.
      sound.revive()
      await ticks.wait_for_next()
      before = @reached
      @now = read_clock()
      if @reached == before { continue }
      Device.stay_awake()
      if @has_sound and signals.due(@timeline, before, @reached) is some(signal) {
        Device.beep(signal, @watch.time_past_second(@now))
      }
    }
  }

  fn toggle() {
    Device.ready_sound()
    @now = read_clock()
    if @position is none { @watch = Stopwatch() }
    @watch.toggle(@now)
  }

  fn skip(steps: Int) {
    @now = read_clock()
    target = max((@position else @timeline.steps.size) + steps, 0)
    @watch.jump_to(@timeline.steps.get(target)?.start else @timeline.seconds, @now)
  }

  <dialog.Dialog class="player dark" aria-label="Timer" on.close={on.close()}>
    <header>
      <h2>{@root.name}</h2>
      <IconButton label="Sound" aria-pressed={@has_sound} on.click={@has_sound = not @has_sound}>
        <Icon name={if @has_sound { icons.volume_2 } else { icons.volume_x }}/>
      </IconButton>
      <IconButton label="Close the timer" on.click={on.close()}><Icon name={icons.x}/></IconButton>
    </header>
    <div class="face" class.on-clock={@board is not none}>
      <Dial root={@root} timeline={@timeline} second={@second}>
        <strong class="countdown">
          {words.clock((@position.map(at => @timeline.steps[at].end()) else @second) - @second)}
        </strong>
        <small class="to-go">"{words.clock(@timeline.seconds - @second)} to go"</small>
      </Dial>
      if @board is some(board) { <RoundClock board={board} second={@second}/> }
    </div>
    <div class="side">
      <Cue timeline={@timeline} position={@position}/>
      <div class="controls">
        <IconButton label="Previous step" on.click={skip(-1)}>
          <Icon name={icons.skip_back}/>
        </IconButton>
        <button class="primary" autofocus on.click={toggle()}>
          if @position is none {
            <Icon name={icons.rotate_ccw}/>"Go again"
          } else if @watch.is_running() {
            <Icon name={icons.pause}/>"Pause"
          } else {
            <Icon name={icons.play}/>if @second == 0 { "Go" } else { "Resume" }
          }
        </button>
        <IconButton label="Next step" on.click={skip(1)}>
          <Icon name={icons.skip_forward}/>
        </IconButton>
      </div>
    </div>
  </dialog.Dialog>
}

view Cue(timeline: Timeline, position: Size?) {
  <div class="cue" role="status">
    if position is some(at) { <StepCue timeline={timeline} at={at}/> } else { <h3>"Done!"</h3> }
  </div>
}

view StepCue(timeline: Timeline, at: Size) {
  if timeline.steps[at].activity is :work(bout) {
    <p class="place">{words.place(bout)}</p>
    <h3>{bout.effort.work.name}</h3>
    <p class="amount">{details(bout)}</p>
  } else {
    <p class="place">{words.reason(timeline.endings_at(at))}</p>
    <h3 class="resting">"Rest"</h3>
  }
  <p class="next">
    if timeline.set_after(at) is some(next) {
      "Next: {next.effort.work.name}, {details(next)}"
    } else {
      "This is the last set."
    }
  </p>
}

// Such as "8 reps · Left · Kettlebell".
fn details(bout: Bout) -> Text {
  equipment = bout.effort.work.exercise.equipment
  var parts: List<Text> = [words.amount(bout.effort.work)]
  if bout.effort.side != :both { parts.push(words.side(bout.effort.side)) }
  if equipment != :bodyweight { parts.push(equipment.label) }
  parts.join(" · ")
}

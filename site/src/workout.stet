// The screen for one workout.
import icons { Icon }
import widgets/shortcuts
import ./catalog { Card }
import ./dial { Dial }
import ./editing
import ./inspector { Inspector }
import ./outline { Block }
import ./outline_panel { OutlinePanel }
import ./sequence { Sequence }
import ./summaries { EquipmentPanel, MusclePanel }
import ./timeline { Timeline }
import ./totals
import ./words

type Command = undo | redo

const commands: List<shortcuts.Command<Command>> = [
  shortcuts.Command { id: Command.undo, label: "Undo", keys: "mod+z" },
  shortcuts.Command { id: Command.redo, label: "Redo", keys: "mod+shift+z" },
]

pub view WorkoutScreen(card: Card) {
  live editor = editing.editor(card)
  var listener = shortcuts.Listener()

  fn run(command: Command) {
    match command {
      :undo => @editor.go_back()
      :redo => @editor.go_forward()
    }
  }

  <div
    class="workout"
    on.keydown={if @listener.press(event, commands) is some(command) { run(command) }}
  >
    <title>"{card.root.name} · Rounds Within Rounds"</title>
    <header class="heading">
      <div class="titles"><h1>{card.root.name}</h1></div>
      <div class="tools">
        <button
          class="ghost icon"
          aria-label="Undo"
          data-tip="Undo"
          disabled={not @editor.can_undo}
          on.click={run(:undo)}
        >
          <Icon name={icons.undo_2}/>
        </button>
        <button
          class="ghost icon"
          aria-label="Redo"
          data-tip="Redo"
          disabled={not @editor.can_redo}
          on.click={run(:redo)}
        >
          <Icon name={icons.redo_2}/>
        </button>
      </div>
    </header>
    <div class="bench">
      <OutlinePanel editor={@editor}/>
      <Inspector key={@editor.selected.id} editor={@editor}/>
      <Overview root={card.root} timeline={@editor.timeline}/>
    </div>
    <div class="results">
      <Sequence root={card.root} timeline={@editor.timeline}/>
      <div class="stack">
        <MusclePanel timeline={@editor.timeline}/>
        <EquipmentPanel timeline={@editor.timeline}/>
      </div>
    </div>
  </div>
}

view Overview(root: Block, timeline: Timeline) {
  live work = totals.work(timeline)

  <section class="panel overview" aria-label="Overview">
    <Dial root={root} timeline={timeline}>
      <strong>{words.clock(timeline.seconds)}</strong>
      <small>{words.sets(@work.sets)}</small>
    </Dial>
    <dl class="figures">
      <div><dt>"Work"</dt><dd>{words.clock(@work.seconds)}</dd></div>
      <div><dt>"Rest"</dt><dd>{words.clock(timeline.seconds - @work.seconds)}</dd></div>
      <div><dt>"Reps"</dt><dd>{@work.reps.with_commas()}</dd></div>
    </dl>
    <p class="legend">"Time runs clockwise. Rings are rounds, rays are sets, and gaps are rest."</p>
  </section>
}

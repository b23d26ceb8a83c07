// The screen for one workout.
import icons { Icon }
import widgets/shortcuts
import ./cards { SourceLine }
import ./catalog { Card }
import ./editing
import ./icon_button { IconButton }
import ./inspector { Inspector }
import ./outline_panel { OutlinePanel }
import ./overview { Overview }
import ./sequence { Sequence }
import ./shorten_dialog { ShortenDialog }
import ./summaries { EquipmentPanel, MusclePanel }

type Command = undo | redo

const commands: List<shortcuts.Command<Command>> = [
  shortcuts.Command { id: Command.undo, label: "Undo", keys: "mod+z" },
  shortcuts.Command { id: Command.redo, label: "Redo", keys: "mod+shift+z" },
]

pub view WorkoutScreen(card: Card) {
  live editor = editing.editor(card)
  var is_shortening = false
  var listener = shortcuts.Listener()

  fn run(command: Command) {
    match command {
      :undo => @editor.go_back()
      :redo => @editor.go_forward()
    }
  }

  <div
    class="workout"
    on.keydown={if @listener.press(event, commands) is some(command) { run(command) }}
  >
    <title>"{card.root.name} · Rounds Within Rounds"</title>
    <header class="heading">
      <div class="titles"><h1>{card.root.name}</h1><SourceLine card={card}/></div>
      <div class="tools">
        <IconButton label="Undo" disabled={not @editor.can_undo} on.click={run(:undo)}>
          <Icon name={icons.undo_2}/>
        </IconButton>
        <IconButton label="Redo" disabled={not @editor.can_redo} on.click={run(:redo)}>
          <Icon name={icons.redo_2}/>
        </IconButton>
        <button class="primary" disabled={@editor.timeline.steps.is_empty()} on.click={@is_shortening = true}><Icon name={icons.scissors}/>"Shorten"</button>
      </div>
    </header>
    <div class="bench">
      <OutlinePanel editor={@editor}/>
      <Inspector key={@editor.selected.id} editor={@editor}/>
      <Overview editor={@editor}/>
    </div>
    <div class="results">
      <Sequence root={card.root} timeline={@editor.timeline}/>
      <div class="stack">
        <MusclePanel timeline={@editor.timeline}/>
        <EquipmentPanel timeline={@editor.timeline}/>
      </div>
    </div>
    if @is_shortening { <ShortenDialog editor={@editor} card_id={card.id} on.close={@is_shortening = false}/> }
  </div>
}

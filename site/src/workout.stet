// The screen for one workout.
import icons { Icon }
import widgets/menus
import ./cards { SourceLine }
import ./catalog { Card }
import ./editing
import ./filing
import ./icon_button { IconButton }
import ./inspector { Inspector }
import ./outline_panel { OutlinePanel }
import ./overview { Overview }
import ./player { Player }
import ./sequence { Sequence }
import ./shorten_dialog { ShortenDialog }
import ./summaries { EquipmentPanel, MusclePanel, OverrunPanel }
import ./undo_keys { UndoKeys }

type Overlay = shortener | timer

pub view WorkoutScreen(card: Card) {
  live editor = editing.editor(card)
  var overlay: Overlay? = none

  // The focus comes here when the control that had it is removed.
  <div class="workout" tabindex="-1">
    <UndoKeys editor={@editor} is_behind_dialog={@overlay is not none}/>
    <title>"{card.root.name} · Rounds Within Rounds"</title>
    <Heading card={card} editor={@editor} on.open={@overlay = value}/>
    <div class="bench">
      <OutlinePanel editor={@editor}/>
      <Inspector key={@editor.selected.id} editor={@editor}/>
      <Overview editor={@editor}/>
    </div>
    <OverrunPanel late_rounds={@editor.late_rounds}/>
    <div class="results">
      <Sequence root={card.root} timeline={@editor.timeline}/>
      <div class="stack">
        <MusclePanel timeline={@editor.timeline}/>
        <EquipmentPanel timeline={@editor.timeline}/>
      </div>
    </div>
    if @overlay == :shortener {
      <ShortenDialog editor={@editor} card_id={card.id} on.close={@overlay = none}/>
    }
    if @overlay == :timer { <Player workout={card.root} on.close={@overlay = none}/> }
  </div>
}

view Heading(card: Card, editor: editing.editor, on.open: Overlay) {
  live is_empty = editor.timeline.steps.is_empty()

  <header class="heading">
    <div class="titles"><h1>{card.root.name}</h1><SourceLine card={card}/></div>
    <div class="tools">
      <IconButton label="Undo" disabled={not editor.can_undo} on.click={editor.go_back()}>
        <Icon name={icons.undo_2}/>
      </IconButton>
      <IconButton label="Redo" disabled={not editor.can_redo} on.click={editor.go_forward()}>
        <Icon name={icons.redo_2}/>
      </IconButton>
      <CardMenu card={card}/>
      <button class="start" disabled={@is_empty} on.click={on.open(:timer)}>
        <Icon name={icons.timer}/>"Start timer"
      </button>
      <button class="primary" disabled={@is_empty} on.click={on.open(:shortener)}>
        <Icon name={icons.scissors}/>"Shorten"
      </button>
    </div>
  </header>
}

view CardMenu(card: Card) {
  <menus.Menu class="ghost icon" aria-label="More">
    view label() { <Icon name={icons.ellipsis}/> }
    <menus.MenuItem on.click={filing.duplicate(card)}>
      <Icon name={icons.copy_plus}/>"Duplicate workout"
    </menus.MenuItem>
    <menus.MenuItem on.click={filing.download(card)}>
      <Icon name={icons.download}/>"Download"
    </menus.MenuItem>
    <menus.MenuItem on.click={Window.print()}><Icon name={icons.printer}/>"Print"</menus.MenuItem>
    <menus.MenuItem on.click={filing.delete(card.id)}>
      <Icon name={icons.trash}/>"Delete workout"
    </menus.MenuItem>
  </menus.Menu>
}

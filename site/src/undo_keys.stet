// Ctrl+Z and Ctrl+Shift+Z. In a text field they act on its typing, and elsewhere on the workout.
import browser
import widgets/shortcuts
import ./editing { editor }

pub view UndoKeys(editor: editor, is_behind_dialog: Bool) {
  // The document hears a key wherever the focus is, even if nothing has it.
  task undo_edits {
    run while not is_behind_dialog

    document.on_keydown(event => {
      if event.in_text_field { return }
      match shortcuts.keys_of(key_of(event)) else return {
        "mod+z" => editor.go_back()
        "mod+shift+z" => editor.go_forward()
        else => return
      }

      event.prevent_default()
    })
  }

  <FieldHistory/>
}

fn key_of(event: KeyboardEvent) -> KeyEvent {
  KeyEvent {
    key: event.key,
    code: event.code,
    shift: event.shift_key,
    ctrl: event.ctrl_key,
    alt: event.alt_key,
    meta: event.meta_key,
  }
}

// A browser keeps one history of typing for the whole page, and knows nothing of what the page
// writes in a field. So it may undo only what has been typed in the focused field, since that got
// the focus or was last rewritten.
view FieldHistory() {
  var first_text = ""
  var latest_text = ""
  var steps_undone = 0

  fn start_over(text: Str) {
    @first_text = text
    @latest_text = text
    @steps_undone = 0
  }

  fn allows(field: HTMLInputElement, input_type: Str) -> Bool {
    if not field.matches(":focus") { return not input_type.starts_with("history") }
    if field.value != @latest_text { start_over(field.value) }
    match input_type {
      "historyUndo" if field.value == @first_text => return false
      "historyUndo" => @steps_undone += 1
      "historyRedo" if @steps_undone == 0 => return false
      "historyRedo" => @steps_undone -= 1
      else => @steps_undone = 0
    }

    true
  }

  task keep_to_the_field {
    document.on_focusin(event => if field_of(event) is some(field) { start_over(field.value) })
    document.on_input(
      event => if field_of(event) is some(field) { @latest_text = field.value },
      capture: true,
    )
    document.on_beforeinput(event => if field_of(event) is some(field) {
      if not allows(field, event.input_type) { event.prevent_default() }
    })
  }
}

fn field_of(event: Event) -> HTMLInputElement? { (try event.target).as<HTMLInputElement>() }

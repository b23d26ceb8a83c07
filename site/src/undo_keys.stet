// Ctrl+Z and Ctrl+Shift+Z. In a text field they act on its typing, and elsewhere on the workout.
import browser
import widgets/shortcuts
import ./editing { editor }

pub view UndoKeys(editor: editor, is_behind_dialog: Bool) {
  // The document hears a key wherever the focus is, even if nothing has it.
  task undo_edits {
    run while not is_behind_dialog

    document.on_keydown(event => {
      if event.in_text_field { return }
      match shortcuts.keys_of(key_of(event)) else return {
        "mod+z" => editor.go_back()
        "mod+shift+z" => editor.go_forward()
        else => return
      }

      event.prevent_default()
    })
  }

  <FieldHistory/>
}

fn key_of(event: KeyboardEvent) -> KeyEvent {
  KeyEvent {
    key: event.key,
    code: event.code,
    shift: event.shift_key,
    ctrl: event.ctrl_key,
    alt: event.alt_key,
    meta: event.meta_key,
  }
}

// A browser keeps one history of typing for the whole page, and knows nothing of what the page
// writes in a field. So it may undo only what has been typed in the focused field, since that got
// the focus or was last rewritten.
view FieldHistory() {
  var first_text = ""
  var latest_text = ""
  var steps_undone = 0

  fn start_over(text: Str) {
    @first_text = text
    @latest_text = text
    @steps_undone = 0
  }

  fn allows(input_type: Str) -> Bool {
    match input_type {
      "historyUndo" => @latest_text != @first_text
      "historyRedo" => @steps_undone > 0
      else => true
    }
  }

  fn count_step(input_type: Str) {
    match input_type {
      "historyUndo" => @steps_undone += 1
      "historyRedo" => @steps_undone -= 1
      else => @steps_undone = 0
    }
  }

  fn admit_or_stop(event: InputEvent, field: HTMLInputElement) {
    if not field.matches(":focus") {
      if event.input_type.starts_with("history") { event.prevent_default() }
      return
    }

    has_been_rewritten = field.value != @latest_text
    if has_been_rewritten { start_over(field.value) }
    if allows(event.input_type) { count_step(event.input_type) } else { event.prevent_default() }
  }

  task keep_to_the_field {
    document.on_focusin(event => if field_of(event) is some(field) { start_over(field.value) })
    document.on_input(
      event => if field_of(event) is some(field) { @latest_text = field.value },
      capture: true,
    )
    document.on_beforeinput(event => if field_of(event) is some(field) {
      admit_or_stop(event, field)
    })
  }
}

fn field_of(event: Event) -> HTMLInputElement? { (try event.target).as<HTMLInputElement>() }

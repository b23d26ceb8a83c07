// Adds an exercise or an empty block, in or after the selected one.
import icons { Icon }
import widgets/combobox
import widgets/menus
import ./editing { editor }
import ./edits
import ./movements
import ./outline { Block, Ladder }

const templates: List<(Block, Text)> = [
  (
    Block { id: 0, name: "Circuit", kind: :circuit, rounds: 3, round_rest: 60 },
    "Everything inside, round after round",
  ),
  (
    Block {
      id: 0,
      name: "Ladder",
      kind: :circuit,
      rounds: 4,
      round_rest: 45,
      ladder: Ladder { reps: 2 },
    },
    "The reps climb each round",
  ),
  (
    Block { id: 0, name: "Left-right pair", kind: :circuit, sides: :paired },
    "All on the left, then all on the right",
  ),
  (
    Block { id: 0, name: "Alternation", kind: :rotation, rounds: 4 },
    "One thing inside each round, in turn",
  ),
  (
    Block { id: 0, name: "Every minute", kind: :circuit, rounds: 10, interval: 60, rest: 0 },
    "Work, then rest for what's left of the minute",
  ),
]

pub view AddBar(editor: editor) {
  var typed = ""
  live name = @typed.trim()
  live known = movements.search(@name)
  live options = if @name.is_empty() or @known.any(it => it.equals_no_case_ascii(@name)) {
    @known
  } else {
    @known + [@name]
  }

  live destination = edits.find(
    editor.root,
    edits.place_for(editor.root, editor.selected.id).parent,
  ) else editor.root

  fn add_exercise(picked: Str) {
    editor.add(movements.named(picked))
    @typed = ""
  }

  <div class="add-bar">
    <combobox.Combobox
      aria-label="Add an exercise"
      placeholder="Add an exercise to {@destination.name}…"
      text={@typed}
      options={@options}
      mode={:auto_highlight}
      on.input={@typed = value}
      on.pick={add_exercise(value)}
    >
      view row(option) {
        if @known.has(option) { {option} } else { "New exercise “{option}”" }
      }
    </combobox.Combobox>
    <menus.Menu>
      view label() { <Icon name={icons.plus}/>"Add block" }
      for (template, hint) in templates key template.name {
        <menus.MenuItem aria-label={template.name} on.click={editor.add(template)}>
          <span class="template">{template.name}<small>{hint}</small></span>
        </menus.MenuItem>
      }
    </menus.Menu>
  </div>
}

// The settings that pass down the outline: pace, rest and priority.
import ./controls { Field, NumberField }
import ./digest
import ./editing { editor }
import ./inheritance
import ./outline { Block, Priority }
import ./trim

type Tempo = Decimal(1) where 0.1 <= it <= 30.0, "Use 0.1 to 30 seconds."

// A field that's left blank shows what's inherited, and says where that comes from.
pub view Timing(editor: editor, around: [Block]) {
  live block = editor.selected
  live pace = inheritance.pace(around)
  live rest = inheritance.rest(around)
  live tempo: Tempo? = @block.pace.map(tenths => Tempo.units(tenths))

  <fieldset class="fields">
    <legend>"Pace and rest"</legend>
    <Field label="Time for a rep" unit="s" hint={source(@block.pace is none, @pace.from)}>
      <input
        inputmode="decimal"
        aria-label="Time for a rep"
        placeholder="{Tempo.units(@pace.value)}"
        value={@tempo}
        on.change={editor.change_selected(it => it.pace = value?.units)}
      />
    </Field>
    <Field label="Rest after a set" unit="s" hint={source(@block.rest is none, @rest.from)}>
      <input
        inputmode="numeric"
        aria-label="Rest after a set"
        placeholder="{@rest.value}"
        value={@block.rest}
        on.change={editor.change_selected(it => it.rest = value)}
      />
    </Field>
  </fieldset>
}

fn source(is_inherited: Bool, from: Text?) -> Text {
  if is_inherited and from is some(name) { "From {name}" } else { "" }
}

pub view Trimming(editor: editor, around: [Block]) {
  live block = editor.selected
  live inherited = inheritance.priority(around)

  <fieldset class="fields">
    <legend>"In a shorter version"</legend>
    if @inherited.value == :protected {
      <p class="whole muted">
        "It stays whole, because {@inherited.from else "the workout"} is protected."
      </p>
      return
    }

    <label>
      "Priority"
      <select
        aria-label="Priority"
        value={@block.priority}
        on.change={editor.change_selected(it => it.priority = value)}
      >
        <option value="">"Inherited"</option>
        for priority in Priority.all { <option value={priority.name}>{priority.label}</option> }
      </select>
      if @block.priority is none { <small>{@inherited.value.label}</small> }
    </label>
    if @block.priority == :protected {
      <p class="aside">"Nothing in it is ever trimmed."</p>
    } else if trim.holds_protected(@block) {
      <p class="aside">"It holds a protected block, so it keeps its rounds."</p>
    } else {
      <NumberField
        label="Keep at least"
        unit={if @block.is_exercise() { "sets" } else { "rounds" }}
        hint="With 0, it may be left out."
        max={outline.max_rounds}
        value={@block.fewest_rounds}
        on.change={editor.change_selected(it => it.fewest_rounds = value)}
      />
      if digest.trimming(@block, inheritance.side(around).value) is some(note) {
        <p class="whole aside">{note}</p>
      }
    }
  </fieldset>
}

// The settings of the selected block. Each is saved as its field is left or Enter is pressed.
import ./block_tools { BlockTools }
import ./editing { editor }
import ./edits
import ./inheritance
import ./outline { Amount, Block, Equipment, Exercise, Hold, Muscle, Priority, Reps }
import ./trim

type Tempo = Decimal(1) where 0.1 <= it <= 30.0, "Use 0.1 to 30 seconds."

pub view Inspector(editor: editor) {
  live block = editor.selected
  live path = edits.path_to(editor.root, @block.id)
  live around = @path[..@path.size - 1].list()

  fn rename(name: Str) {
    if not name.is_blank() { editor.change_selected(it => it.name = name.trim()) }
  }

  <section
    class="panel inspector"
    class.for-block={not editor.is_root_selected}
    aria-label="Settings"
  >
    <div class="top">
      <input
        class="name"
        aria-label="Name"
        maxlength="60"
        value={@block.name}
        on.change={rename(value)}
      />
      <button class="done" on.click={editor.select(editor.root.id)}>"Done"</button>
    </div>
    if editor.is_root_selected {
      <Timing editor={editor} around={@around}/>
      <Guide/>
    } else {
      <BlockTools editor={editor}/>
      if @block.kind is :exercise(exercise) {
        <ExerciseAmount editor={editor} exercise={exercise}/>
      } else {
        <GroupRounds editor={editor}/>
      }
      if @block.rounds > 1 { <LadderFields editor={editor}/> }
      <Timing editor={editor} around={@around}/>
      if @block.kind is :exercise(exercise) { <ExerciseNeeds editor={editor} exercise={exercise}/> }
      <Trimming editor={editor} around={@around}/>
    }
  </section>
}

view Guide() {
  <ul class="guide">
    <li><b>"Select a block"</b> " to set its rounds, ladder and sides. Drag it to move it."</li>
    <li><b>"Pace and rest pass down"</b> " the outline, until a block sets its own."</li>
    <li><b>"Rests never stack."</b> " When blocks end together, only the longest is taken."</li>
    <li>
      <b>"Priorities"</b>
      " decide which rounds go first in a shorter version. Protected blocks stay whole."
    </li>
  </ul>
}

view Field(label: Str, unit: Str = "", hint: Str = "", children: view()) {
  <label>
    {label}
    <span class="input">
      children() if not unit.is_empty() { <span aria-hidden="true">{unit}</span> }
    </span>
    if not hint.is_empty() { <small>{hint}</small> }
  </label>
}

view Switch(label: Str, is_on: Bool, on.flip: Bool) {
  <label class="switch">
    <input type="checkbox" role="switch" checked={is_on} on.change={on.flip(checked)}/>{label}
  </label>
}

view RoundsField(editor: editor, label: Str) {
  <Field label={label}>
    <input
      type="number"
      min="0"
      max="30"
      value={editor.selected.rounds}
      on.change={editor.change_selected(it => it.rounds = value)}
    />
  </Field>
}

view SidesSwitch(editor: editor) {
  <Switch
    label="Left, then right"
    is_on={editor.selected.is_paired}
    on.flip={editor.change_selected(it => it.is_paired = value)}
  />
}

view GroupRounds(editor: editor) {
  <div class="fields">
    <RoundsField editor={editor} label="Rounds"/>
    <RoundRest editor={editor} label="Rest after a round"/>
    <SidesSwitch editor={editor}/>
    <Switch
      label="Alternate what's inside, one each round"
      is_on={editor.selected.kind == :rotation}
      on.flip={editor.change_selected(it => it.kind = if value { :rotation } else { :circuit })}
    />
  </div>
}

view RoundRest(editor: editor, label: Str) {
  <Field label={label} unit="s">
    <input
      type="number"
      min="0"
      max="900"
      aria-label={label}
      value={editor.selected.round_rest}
      on.change={editor.change_selected(it => it.round_rest = value)}
    />
  </Field>
}

view ExerciseAmount(editor: editor, exercise: Exercise) {
  fn set_amount(amount: Amount) { editor.change_exercise(it => it.amount = amount) }

  <div class="fields">
    <RoundsField editor={editor} label="Sets"/>
    match exercise.amount {
      :reps(count) => <Field label="Reps">
        <input type="number" min="1" max="200" value={count} on.change={set_amount(:reps(value))}/>
      </Field>
      :seconds(count) => <Field label="Seconds">
        <input
          type="number"
          min="1"
          max="3600"
          value={count}
          on.change={set_amount(:seconds(value))}
        />
      </Field>
    }
    <SidesSwitch editor={editor}/>
    <Switch
      label="Timed, not counted"
      is_on={exercise.amount is :seconds(_)}
      on.flip={set_amount(if value { :seconds(30) } else { :reps(10) })}
    />
    <Switch
      label="Climbs with ladders"
      is_on={exercise.follows_ladders}
      on.flip={editor.change_exercise(it => it.follows_ladders = value)}
    />
    if editor.selected.is_paired or editor.selected.round_rest > 0 {
      <RoundRest
        editor={editor}
        label={
          if editor.selected.is_paired { "Rest after both sides" } else { "Rest after a round" }
        }
      />
    }
  </div>
}

view LadderFields(editor: editor) {
  live ladder = editor.selected.ladder

  <fieldset class="fields">
    <legend>"Ladder"</legend>
    <Field label="Reps to add each time">
      <input
        type="number"
        min="-60"
        max="60"
        value={@ladder.reps}
        on.change={editor.change_selected(it => it.ladder.reps = value)}
      />
    </Field>
    <Field label="Seconds to add">
      <input
        type="number"
        min="-60"
        max="60"
        value={@ladder.seconds}
        on.change={editor.change_selected(it => it.ladder.seconds = value)}
      />
    </Field>
    <Switch
      label="Turn back halfway, as a pyramid"
      is_on={@ladder.is_pyramid}
      on.flip={editor.change_selected(it => it.ladder.is_pyramid = value)}
    />
  </fieldset>
}

// A field that's left blank shows what's inherited, and says where that comes from.
view Timing(editor: editor, around: [Block]) {
  live block = editor.selected
  live pace = inheritance.pace(around)
  live rest = inheritance.rest(around)
  live tempo: Tempo? = @block.pace.map(tenths => Tempo.units(tenths))

  <fieldset class="fields">
    <legend>"Pace and rest"</legend>
    <Field label="Time for a rep" unit="s" hint={source(@block.pace is none, @pace.from)}>
      <input
        inputmode="decimal"
        aria-label="Time for a rep"
        placeholder="{Tempo.units(@pace.value)}"
        value={@tempo}
        on.change={editor.change_selected(it => it.pace = value?.units)}
      />
    </Field>
    <Field label="Rest after a set" unit="s" hint={source(@block.rest is none, @rest.from)}>
      <input
        inputmode="numeric"
        aria-label="Rest after a set"
        placeholder="{@rest.value}"
        value={@block.rest}
        on.change={editor.change_selected(it => it.rest = value)}
      />
    </Field>
  </fieldset>
}

fn source(is_inherited: Bool, from: Text?) -> Text {
  if is_inherited and from is some(name) { "From {name}" } else { "" }
}

view ExerciseNeeds(editor: editor, exercise: Exercise) {
  fn toggle(muscle: Muscle) {
    editor.change_exercise(
      it => it.muscles = Muscle.all.filter(other => it.muscles.has(other) != (other == muscle))
    )
  }

  <fieldset class="fields">
    <legend>"Muscles and equipment"</legend>
    <div class="muscles">
      for muscle in Muscle.all {
        <button class="small" aria-pressed={exercise.muscles.has(muscle)} on.click={toggle(muscle)}>
          {muscle.label}
        </button>
      }
    </div>
    <select
      class="whole"
      aria-label="Equipment"
      value={exercise.equipment}
      on.change={editor.change_exercise(it => it.equipment = value)}
    >
      for equipment in Equipment.all {
        <option value={equipment.name}>{equipment.label}</option>
      }
    </select>
  </fieldset>
}

view Trimming(editor: editor, around: [Block]) {
  live block = editor.selected
  live inherited = inheritance.priority(around)

  <fieldset class="fields">
    <legend>"In a shorter version"</legend>
    if @inherited.value == :protected {
      <p class="whole muted">
        "It stays whole, because {@inherited.from else "the workout"} is protected."
      </p>
      return
    }

    <label>
      "Priority"
      <select value={@block.priority} on.change={editor.change_selected(it => it.priority = value)}>
        <option value="">
          "{@inherited.value.label} ({if @inherited.from is none { "usual" } else { "inherited" }})"
        </option>
        for priority in Priority.all { <option value={priority.name}>{priority.label}</option> }
      </select>
    </label>
    if @block.priority == :protected {
      <p class="aside">"Nothing in it is ever trimmed."</p>
    } else if trim.holds_protected(@block) {
      <p class="aside">"It holds a protected block, so it keeps its rounds."</p>
    } else {
      <Field
        label="Keep at least"
        unit={if @block.is_exercise() { "sets" } else { "rounds" }}
        hint="With 0, it may be left out."
      >
        <input
          type="number"
          min="0"
          max="30"
          aria-label="Keep at least"
          value={@block.fewest_rounds}
          on.change={editor.change_selected(it => it.fewest_rounds = value)}
        />
      </Field>
    }
  </fieldset>
}

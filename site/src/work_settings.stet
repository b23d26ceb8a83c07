// The settings that say what work a block is: its rounds, amounts, ladder, muscles and equipment.
import ./controls { NumberField, Switch }
import ./editing { editor }
import ./inheritance
import ./outline { Amount, Block, Equipment, Exercise, Muscle, SideChoice }

view RoundsField(editor: editor, label: Str) {
  <NumberField
    label={label}
    max={outline.max_rounds}
    value={editor.selected.rounds}
    on.change={editor.change_selected(it => it.rounds = value)}
  />
}

view IntervalField(editor: editor, label: Str) {
  <NumberField
    label={label}
    unit="s"
    min={outline.min_interval}
    max={outline.max_interval}
    placeholder="None"
    value={editor.selected.interval}
    on.change={editor.change_selected(it => it.interval = value)}
  />
}

// `noun` is "round" or "set".
view SideSwitches(editor: editor, around: [Block], noun: Str) {
  block = editor.selected
  side = inheritance.side(around)
  done = block.rounds_done(side.value)

  <SideSwitch editor={editor} label="Left, then right" choice={:paired}/>
  <SideSwitch editor={editor} label="Switch sides each {noun}" choice={:switching}/>
  if block.sides == :switching and side.from is some(giver) {
    <p class="whole aside">"It has no effect here, because {giver} sets the side."</p>
  } else if done > block.rounds {
    <p class="whole aside" role="status">
      "It's done as {done} {noun}s, not {block.rounds}, so that both sides do the same work."
    </p>
  }
}

view SideSwitch(editor: editor, label: Str, choice: SideChoice) {
  <Switch
    label={label}
    is_on={editor.selected.sides == choice}
    on.flip={editor.change_selected(it => it.sides = if value { choice } else { :together })}
  />
}

pub view GroupRounds(editor: editor, around: [Block]) {
  <div class="fields">
    <RoundsField editor={editor} label="Rounds"/>
    <RoundRest editor={editor} label="Rest after a round"/>
    <IntervalField editor={editor} label="Start a round every"/>
    <SideSwitches editor={editor} around={around} noun="round"/>
    <Switch
      label="Alternate what's inside, one each round"
      is_on={editor.selected.kind == :rotation}
      on.flip={editor.change_selected(it => it.kind = if value { :rotation } else { :circuit })}
    />
  </div>
}

view RoundRest(editor: editor, label: Str) {
  <NumberField
    label={label}
    unit="s"
    max={outline.max_rest}
    value={editor.selected.round_rest}
    on.change={editor.change_selected(it => it.round_rest = value)}
  />
}

pub view ExerciseAmount(editor: editor, around: [Block], exercise: Exercise) {
  fn set_amount(amount: Amount) { editor.change_exercise(it => it.amount = amount) }

  <div class="fields">
    <RoundsField editor={editor} label="Sets"/>
    match exercise.amount {
      :reps(count) => <NumberField
        label="Reps"
        min={outline.min_amount}
        max={outline.max_reps}
        value={count}
        on.change={set_amount(:reps(value))}
      />
      :seconds(count) => <NumberField
        label="Seconds"
        min={outline.min_amount}
        max={outline.max_hold}
        value={count}
        on.change={set_amount(:seconds(value))}
      />
    }
    <IntervalField editor={editor} label="Start a set every"/>
    <SideSwitches editor={editor} around={around} noun="set"/>
    <Switch
      label="Timed, not counted"
      is_on={exercise.amount is :seconds(_)}
      on.flip={set_amount(if value { :seconds(30) } else { :reps(10) })}
    />
    <Switch
      label="Climbs with ladders"
      is_on={exercise.follows_ladders}
      on.flip={editor.change_exercise(it => it.follows_ladders = value)}
    />
    if editor.selected.sides == :paired or editor.selected.round_rest > 0 {
      <RoundRest
        editor={editor}
        label={
          if editor.selected.sides == :paired {
            "Rest after both sides"
          } else {
            "Rest after a round"
          }
        }
      />
    }
  </div>
}

pub view LadderFields(editor: editor) {
  live ladder = editor.selected.ladder

  <fieldset class="fields">
    <legend>"Ladder"</legend>
    <NumberField
      label="Reps to add each time"
      min={-outline.max_rung}
      max={outline.max_rung}
      value={@ladder.reps}
      on.change={editor.change_selected(it => it.ladder.reps = value)}
    />
    <NumberField
      label="Seconds to add"
      min={-outline.max_rung}
      max={outline.max_rung}
      value={@ladder.seconds}
      on.change={editor.change_selected(it => it.ladder.seconds = value)}
    />
    <Switch
      label="Turn back halfway, as a pyramid"
      is_on={@ladder.is_pyramid}
      on.flip={editor.change_selected(it => it.ladder.is_pyramid = value)}
    />
  </fieldset>
}

pub view ExerciseNeeds(editor: editor, exercise: Exercise) {
  fn toggle(muscle: Muscle) {
    editor.change_exercise(
      it => it.muscles = Muscle.all.filter(other => it.muscles.has(other) != (other == muscle))
    )
  }

  <fieldset class="fields">
    <legend>"Muscles and equipment"</legend>
    <div class="muscles">
      for muscle in Muscle.all {
        <button class="small" aria-pressed={exercise.muscles.has(muscle)} on.click={toggle(muscle)}>
          {muscle.label}
        </button>
      }
    </div>
    <select
      class="whole"
      aria-label="Equipment"
      value={exercise.equipment}
      on.change={editor.change_exercise(it => it.equipment = value)}
    >
      for equipment in Equipment.all {
        <option value={equipment.name}>{equipment.label}</option>
      }
    </select>
  </fieldset>
}

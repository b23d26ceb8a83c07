// The panels that show a workout's totals.
import icons { Icon }
import ./body_map { BodyMap }
import ./overruns { Overrun }
import ./timeline { Timeline }
import ./totals { Load }
import ./words

pub view MusclePanel(timeline: Timeline) {
  live loads = totals.by_muscle(timeline)

  <section class="panel">
    <div class="panel-title"><h2>"Muscle groups"</h2><p class="muted">"Time at work"</p></div>
    <BodyMap loads={@loads}/>
    if @loads.is_empty() {
      <p class="muted">"No exercise here names a muscle group yet."</p>
    }
    <ul class="muscles">
      for (muscle, load) in @loads key muscle {
        <li style.--share="{totals.percent_of_most(@loads, muscle)}%">
          <b>{muscle.label}</b>
          " "
          <small>{counts(load)}</small>
          " "
          <span>{words.clock(load.seconds)}</span>
        </li>
      }
    </ul>
    <Sides timeline={timeline}/>
  </section>
}

fn counts(load: Load) -> Text {
  if load.reps == 0 {
    words.sets(load.sets)
  } else {
    "{words.sets(load.sets)}, {words.reps(load.reps)}"
  }
}

pub view Sides(timeline: Timeline) {
  live left = totals.on_side(timeline, :left)
  live right = totals.on_side(timeline, :right)

  if @left.sets + @right.sets > 0 {
    <p class="sides">
      <Icon name={icons.scale}/>
      "Left {words.clock(@left.seconds)}, right {words.clock(@right.seconds)}"
    </p>
  }
}

pub view EquipmentPanel(timeline: Timeline) {
  live kit = totals.kit(timeline)
  live changes = totals.changes(timeline)

  <section class="panel equipment">
    <div class="panel-title">
      <h2>"Equipment"</h2>
      <p class="muted">{@changes.size.with_noun("change", "changes")}</p>
    </div>
    <p class="kit">
      for equipment in @kit { <span class="badge">{equipment.label}</span> }
      if @kit.is_empty() { <span class="muted">"None is needed."</span> }
    </p>
    if not @changes.is_empty() {
      <ol class="changes" tabindex="0" aria-label="Equipment changes">
        for change in @changes key change.start {
          <li>
            <span class="muted">{words.clock(change.start)}</span>
            " {change.from.label} → {change.to.label}"
            if change.rest == 0 { " " <span class="badge warning">"no rest"</span> }
          </li>
        }
      </ol>
    }
  </section>
}

pub view OverrunPanel(late_rounds: [Overrun]) {
  if late_rounds.is_empty() { return }

  <section class="panel overruns">
    <div class="panel-title">
      <h2><Icon name={icons.triangle_alert}/>"Running over"</h2>
      <p class="muted">"Work is never cut or hurried, so what follows starts late."</p>
    </div>
    <ol tabindex="0" aria-label="Rounds that run over">
      for at, late in late_rounds key at { <li>{words.overrun(late)}</li> }
    </ol>
  </section>
}

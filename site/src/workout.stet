// The screen for one workout.
import ./catalog { Card }
import ./dial { Dial }
import ./outline { Block }
import ./sequence { Sequence }
import ./summaries { EquipmentPanel, MusclePanel }
import ./timeline { Timeline }
import ./totals
import ./words

pub view WorkoutScreen(card: Card) {
  live timeline = Timeline.of(card.root)

  <title>"{card.root.name} · Rounds Within Rounds"</title>
  <header class="heading">
    <div class="titles"><h1>{card.root.name}</h1></div>
  </header>
  <div class="bench">
    <Overview root={card.root} timeline={@timeline}/>
  </div>
  <div class="results">
    <Sequence root={card.root} timeline={@timeline}/>
    <div class="stack">
      <MusclePanel timeline={@timeline}/><EquipmentPanel timeline={@timeline}/>
    </div>
  </div>
}

view Overview(root: Block, timeline: Timeline) {
  live work = totals.work(timeline)

  <section class="panel overview" aria-label="Overview">
    <Dial root={root} timeline={timeline}>
      <strong>{words.clock(timeline.seconds)}</strong>
      <small>{words.sets(@work.sets)}</small>
    </Dial>
    <dl class="figures">
      <div><dt>"Work"</dt><dd>{words.clock(@work.seconds)}</dd></div>
      <div><dt>"Rest"</dt><dd>{words.clock(timeline.seconds - @work.seconds)}</dd></div>
      <div><dt>"Reps"</dt><dd>{@work.reps.with_commas()}</dd></div>
    </dl>
    <p class="legend">"Time runs clockwise. Rings are rounds, rays are sets, and gaps are rest."</p>
  </section>
}

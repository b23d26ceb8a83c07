// The open workout's dial and its main figures. The dial picks out the selected block.
import ./dial { Dial }
import ./digest
import ./editing { editor }
import ./edits
import ./inheritance
import ./totals
import ./words

pub view Overview(editor: editor) {
  live timeline = editor.timeline
  live work = totals.work(@timeline)
  live sides = inheritance.side_choice(edits.path_to(editor.root, editor.selected.id))

  <section class="panel overview" aria-label="Overview">
    <Dial
      root={editor.root}
      timeline={@timeline}
      lit={editor.selected.id}
      on.pick={editor.select(value)}
    >
      <strong>{words.clock(@timeline.seconds)}</strong>
      <small>{words.sets(@work.sets)}</small>
    </Dial>
    <dl class="figures">
      <div><dt>"Work"</dt><dd>{words.clock(@work.seconds)}</dd></div>
      <div><dt>"Rest"</dt><dd>{words.clock(@timeline.seconds - @work.seconds)}</dd></div>
      <div><dt>"Reps"</dt><dd>{@work.reps.with_commas()}</dd></div>
    </dl>
    <p class="legend">
      if digest.amounts(@timeline, editor.selected.id, @sides) is some(amounts) {
        <b>{editor.selected.name}</b> " unrolls to {amounts}."
      } else {
        "Time runs clockwise. Rings are rounds, rays are sets and gaps are rest. "
        "An inner half-ray is the left side, and an outer one the right."
      }
    </p>
  </section>
}

// The unrolled workout as a table, with a row for every set and every rest.
import fields
import extra/data_table
import ./outline { Block }
import ./rings
import ./timeline { Timeline }
import ./words

data Row {
  position: Int,
  start: Text,
  step: Text,
  time: Text,
  note: Text,
  side: Text = "",
  amount: Text = "",

  // A rest has no color.
  hue: Int? = none,
}

Row is fields.Fields

fn row_at(root: Block, timeline: Timeline, position: Size) -> Row {
  step = timeline.steps[position]
  (start, time) = (words.clock(step.start), words.clock(step.seconds))
  :work(bout) = step.activity else {
    endings = timeline.endings_at(position)
    is_wait = endings.any(ending => ending.is_wait and ending.seconds == step.seconds)
    name = if is_wait { "Wait" } else { "Rest" }
    return Row { position, start, step: name, time, note: words.reason(endings) }
  }

  Row {
    position,
    start,
    step: bout.effort.work.name,
    time,
    note: words.place(bout),
    side: words.side(bout.effort.side),
    amount: words.amount(bout.effort.work),
    hue: rings.hue(root, bout.laps.map(lap => lap.id)),
  }
}

// Widths are in pixels. The two columns of times are never narrower than this, so they stay put
// in any workout of under an hour.
const least_start_width = 64
const least_time_width = 76

// A name can wrap and a time can't, so long times take their room from the names. The three columns
// always add up to the same width, and so leave the notes as much room as ever.
const usual_name_width = 250
const shared_width = least_start_width + usual_name_width + least_time_width

// This holds an amount such as "200 reps".
const amount_width = 88

const digit_width = 9
const cell_padding = 19

// What a time of this many characters needs.
fn width_for(size: Size) -> Int { digit_width * size + cell_padding }

pub view Sequence(root: Block, timeline: Timeline) {
  live rows = List.filled_by(timeline.steps.size, position => row_at(root, timeline, position))
  live start_size = @rows.last()?.start.size else 0
  live start_width = max(least_start_width, width_for(@start_size))
  live time_width = max(least_time_width, width_for(@rows.map(row => row.time.size).max() else 0))
  live name_width = shared_width - @start_width - @time_width
  live columns = [
    data_table.column("start", "Start", sortable: false, width: @start_width, numeric: true),
    data_table.column("step", "Step", sortable: false, width: @name_width),
    data_table.column("amount", "Amount", sortable: false, width: amount_width, numeric: true),
    data_table.column("time", "Time", sortable: false, width: @time_width, numeric: true),
    data_table.column("note", "Where and why", sortable: false),
  ]
  live table = data_table.table(@rows, row => "{row.position}", @columns, is_paged: false)

  <section class="panel sequence" style.--start-size="{@start_size}">
    <div class="panel-title">
      <h2>"Sequence"</h2>
      <p class="muted">
        "{timeline.steps.size.with_noun("step", "steps")}, {words.clock(timeline.seconds)} in all"
      </p>
    </div>
    <data_table.Table
      table={@table}
      label="Sequence"
      empty="Add an exercise, and the sequence appears here."
      cards={false}
      class="steps"
    >
      view cell(row, field) {
        match field {
          "step" => <StepName row={row}/>
          "note" => <span class="note">{row.note}</span>
          else => <span data-field={field}>{@table.cell_text(row, field)}</span>
        }
      }
    </data_table.Table>
  </section>
}

view StepName(row: Row) {
  if row.hue is some(hue) {
    <span class="step tint-{hue}">
      <span class="dot"></span>
      {row.step}
      if not row.side.is_empty() { " " <span class="badge">{row.side}</span> }
    </span>
  } else {
    <span class="step rest">{row.step}</span>
  }
}

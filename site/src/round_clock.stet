// The timer's board for a round on the clock, which is read from across the room.
import ./clocked { Board, Run }
import ./words

pub view RoundClock(board: Board, second: Int) {
  // The sets that are under way, or else next. There are none in the rest after the round.
  live current = board.runs.find_where(run => second < run.end)
  live letters =
    board.runs.map(run => run.effort.work.name.size + amount(run).size + 2).max() else 1

  // A round can have more sets than fit, and nobody is near enough to scroll.
  task follow_the_sets {
    restart on @current, board.lap

    await next_draw()
    Window.scroll_into_view("round-set-{@current else 0}")
  }

  <div class="round-clock">
    <p class="round">"Round {board.lap.round + 1} of {board.lap.rounds}"</p>
    <p class="left">
      <strong>{words.clock(board.seconds_left(second))}</strong> " left on the clock"
    </p>
  </div>
  <div class="round-sets" style.--lines="{board.runs.size}" style.--letters="{@letters}">
    <ol tabindex="0" aria-label="Sets in this round">
      for at, run in board.runs key at {
        <li id="round-set-{at}" aria-current={at == @current}>
          "{run.effort.work.name}, " <b>{amount(run)}</b>
        </li>
      }
    </ol>
  </div>
}

// Such as "10 reps" or "3 × 20 s · Left".
fn amount(run: Run) -> Text {
  times = if run.count > 1 { "{run.count} × " } else { "" }
  side = if run.effort.side == :both { "" } else { " · {words.side(run.effort.side)}" }
  "{times}{words.amount(run.effort.work)}{side}"
}

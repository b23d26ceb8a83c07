// The proof that comparing the laps of two sets finds the rest that the outline calls for.
import ./breaks
import ./rests
import ./unroll { Bout, Lap }

// There's a rest in `due` for each set, and it's the one that's taken before the next set.
pub spec fn take_rests(bouts: [Bout], due: [Int]) -> Bool {
  bouts.size == due.size and every at in 1..bouts.size {
    rests.between(bouts[at - 1], bouts[at]) == due[at - 1]
      and bouts[at].start == end_of(bouts[at - 1]) + due[at - 1]
  }
}

pub spec fn end_of(bout: Bout) -> Int { bout.start + bout.effort.work.seconds }

// What's known of a stretch of sets that's inside the rounds `around`, and starts at `start`. The
// rest that's due after its last set leaves out those rounds, which may go on.
pub spec fn is_stretch(bouts: [Bout], due: [Int], around: [Lap], start: Int) -> Bool {
  opaque

  take_rests(bouts, due)
    and every bout in bouts { is_within(bout, around, start) }
    and if bouts.last() is some(last) {
      bouts[0].start == start
        and end_of(last) == start + breaks.span(bouts.map(bout => bout.effort), due)
        and rests.is_longest(due[due.size - 1], last, around.size)
    }
}

// The set is in every round that's around it, and its other rounds have started since `start`.
spec fn is_within(bout: Bout, around: [Lap], start: Int) -> Bool {
  every lap in around { bout.laps.has(lap) } and every lap in bout.laps {
    if lap.level < around.size { around.has(lap) } else { start <= lap.start <= bout.start }
  }
}

pub spec fn are_nested(around: [Lap]) -> Bool {
  every lap in around { lap.level < around.size }
}

// Where two stretches meet, they share only the rounds around both, so all the others have ended.
pub proof fn stretches_join(
  early: [Bout],
  early_due: [Int],
  late: [Bout],
  late_due: [Int],
  around: [Lap],
  start: Int,
) {
  require is_stretch(early, early_due, around, start)
  require is_stretch(late, late_due, around, resumes_at(early, early_due, start))
  claim is_stretch(early + late, early_due + late_due, around, start)

  if early.size > 0 and late.size > 0 {
    // The last set's other rounds started too early to be among the next set's.
    prove every lap in early[early.size - 1].laps {
      late[0].laps.has(lap) == (lap.level < around.size)
    }
  }
}

spec fn resumes_at(bouts: [Bout], due: [Int], start: Int) -> Int {
  if (bouts.last(), due.last()) is (some(last), some(rest)) { end_of(last) + rest } else { start }
}

pub proof fn round_ends(bouts: [Bout], due: [Int], around: [Lap], lap: Lap, closing: Int) {
  require are_nested(around), lap.level == around.size
  require is_stretch(bouts, due, around + [lap], lap.start)
  require closing == max(lap.rest, breaks.wait(lap.interval, bouts.map(bout => bout.effort), due))
  claim is_stretch(bouts, breaks.ended(due, closing), around, lap.start)
}

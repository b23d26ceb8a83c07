// The proof that comparing the laps of two sets finds the rest that the outline calls for.
import ./breaks
import ./rests
import ./unroll { Bout, Lap }

// There's a rest in `due` for each set, and it's the one that's taken before the next set.
pub spec fn take_rests(bouts: [Bout], due: [Int]) -> Bool {
  bouts.size == due.size and every at in 1..bouts.size {
    rests.between(bouts[at - 1], bouts[at]) == due[at - 1]
      and bouts[at].start == end_of(bouts[at - 1]) + due[at - 1]
  }
}

// Each set starts when the rest before it ends, and each round is one unbroken run of sets.
pub spec fn are_in_time(bouts: [Bout]) -> Bool {
  opaque

  every at in 1..bouts.size { hands_over(bouts[at - 1], bouts[at]) } and are_unbroken(bouts)
}

// A round that has ended never comes back.
spec fn are_unbroken(bouts: [Bout]) -> Bool {
  every at in 1..bouts.size {
    every later in at..bouts.size {
      every lap in bouts[at - 1].laps { bouts[at].laps.has(lap) or not bouts[later].laps.has(lap) }
    }
  }
}

// A round starts with its first set, and can't go on once one around it has ended.
spec fn hands_over(bout: Bout, next: Bout) -> Bool {
  next.start == end_of(bout) + rests.between(bout, next)
    and every lap in next.laps { bout.laps.has(lap) or lap.start == next.start }
    and every outer in bout.laps {
      every inner in bout.laps {
        inner.level < outer.level or next.laps.has(outer) or not next.laps.has(inner)
      }
    }
}

pub spec fn end_of(bout: Bout) -> Int { bout.start + bout.effort.work.seconds }

// What's known of a stretch of sets that's inside the rounds `around`, and starts at `start`. The
// rest that's due after its last set leaves out those rounds, which may go on.
pub spec fn is_stretch(bouts: [Bout], due: [Int], around: [Lap], start: Int) -> Bool {
  opaque

  take_rests(bouts, due)
    and are_in_time(bouts)
    and every bout in bouts { is_within(bout, around, start) }
    and if bouts.last() is some(last) {
      bouts[0].start == start
        and every lap in bouts[0].laps { lap.level < around.size or lap.start == start }
        and end_of(last) == start + breaks.span(bouts.map(bout => bout.effort), due)
        and rests.is_longest(due[due.size - 1], last, around.size)
    }
}

// The set is in every round that's around it, and its other rounds have started since `start`.
spec fn is_within(bout: Bout, around: [Lap], start: Int) -> Bool {
  every lap in around { bout.laps.has(lap) } and every lap in bout.laps {
    if lap.level < around.size { around.has(lap) } else { start <= lap.start <= bout.start }
  }
}

pub spec fn are_nested(around: [Lap]) -> Bool {
  every lap in around { lap.level < around.size }
}

// Where two stretches meet, they share only the rounds around both, so all the others have ended.
pub proof fn stretches_join(
  early: [Bout],
  early_due: [Int],
  late: [Bout],
  late_due: [Int],
  around: [Lap],
  start: Int,
) {
  require is_stretch(early, early_due, around, start)
  require is_stretch(late, late_due, around, resumes_at(early, early_due, start))
  claim is_stretch(early + late, early_due + late_due, around, start)

  if early.size > 0 and late.size > 0 {
    // The last set's other rounds started too early to be among the next set's.
    prove every lap in early[early.size - 1].laps {
      late[0].laps.has(lap) == (lap.level < around.size)
    }

    starts_rise(early)
    prove every bout in early {
      every other in late {
        every lap in bout.laps { other.laps.has(lap) == (lap.level < around.size) }
      }
    }

    prove hands_over(early[early.size - 1], late[0])
    times_join(early, late, around.size)
  }
}

proof fn starts_rise(bouts: [Bout]) {
  require are_in_time(bouts), bouts.size > 0
  decreases bouts.size
  claim every bout in bouts { bout.start <= bouts[bouts.size - 1].start }

  if bouts.size > 1 { starts_rise(bouts[..bouts.size - 1]) }
}

proof fn times_join(early: [Bout], late: [Bout], level: Int) {
  require early.size > 0, late.size > 0, are_in_time(early), are_in_time(late)
  require hands_over(early[early.size - 1], late[0])
  require every bout in early {
    every lap in bout.laps {
      every other in late { other.laps.has(lap) == (lap.level < level) }
        and (lap.level >= level or every other in early { other.laps.has(lap) })
    }
  }

  claim are_in_time(early + late)
}

spec fn resumes_at(bouts: [Bout], due: [Int], start: Int) -> Int {
  if (bouts.last(), due.last()) is (some(last), some(rest)) { end_of(last) + rest } else { start }
}

pub proof fn round_ends(bouts: [Bout], due: [Int], around: [Lap], lap: Lap, closing: Int) {
  require are_nested(around), lap.level == around.size
  require is_stretch(bouts, due, around + [lap], lap.start)
  require closing == max(lap.rest, breaks.wait(lap.interval, bouts.map(bout => bout.effort), due))
  claim is_stretch(bouts, breaks.ended(due, closing), around, lap.start)
}

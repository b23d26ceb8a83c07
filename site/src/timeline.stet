// The timed sequence: every set and every rest, with the second at which it starts.
//
// A set has four types, each of which holds the one before it:
//
//   Work     one exercise done once, with its reps and seconds                    (context.stet)
//   Effort   a Work, with its side and whether it's protected                     (context.stet)
//   Bout     an Effort in its place, with its start and the rounds that it's in   (unroll.stet)
//   Step     a stretch of the timeline, which is either a Bout or a rest
//
// A round has one type, Lap (unroll.stet). A Bout has a Lap for each block that it's in, down to
// the exercise itself, whose rounds the page calls sets.
import ./balance
import ./breaks
import ./context { Context, Effort }
import ./efforts
import ./laps
import ./outline { Block, Id }
import ./rests
import ./unroll { Bout, unroll }

pub type Activity = work(Bout) | rest

pub data Step { start: Int, seconds: Int, activity: Activity }

pub fn Step.end(self) -> Int { @start + @seconds }

pub fn Step.bout(self) -> Bout? {
  if @activity is :work(bout) { bout } else { none }
}

pub type Timeline { pub readonly steps: List<Step> = [], pub readonly seconds: Int = 0 }
  // The stated duration is the sum of the steps, and each step starts as the one before it ends.
  claim @seconds == @steps.sum(step => step.seconds)
  claim every at in 0..@steps.size { @steps[at].start == @steps[..at].sum(step => step.seconds) }

  // Every step takes some time, and a set lasts as long as its work.
  claim every step in @steps { step.seconds > 0 }
  claim every step in @steps {
    if step.activity is :work(bout) { step.seconds == bout.effort.work.seconds }
  }

fn Timeline.add(edit self, seconds: Int, take activity: Activity) {
  proved require seconds > 0
  proved require if activity is :work(bout) { seconds == bout.effort.work.seconds }
  claim identical(@steps, (old @steps) + [Step { start: old @seconds, seconds, activity }])

  @steps.push(Step { start: @seconds, seconds, activity })
  @seconds += seconds
}

pub fn Timeline.of(root: Block) -> Timeline {
  claim identical(result.efforts(), efforts.of_block(root, Context {}))
  claim balance.is_balanced(result.efforts())
  claim result.rests_are(breaks.of_block(root, Context {}))
  claim every at in 0..result.steps.size { is_timed_right(result.steps, at) }
  claim result.seconds == breaks.duration(root)
  claim laps.are_in_time(result.bouts()) and result.has_true_starts()

  proof balance.block_is_balanced(root, Context {})
  schedule(unroll(root), proof_only(breaks.of_block(root, Context {})))
}

// The sets in order, without the rests. They're borrowed, since each row of the outline asks.
pub fn Timeline.sets(self) -> List<read Bout> {
  claim identical(result, @bouts())

  var sets = List<read Bout>()
  for step in @steps {
    if step.activity is :work(bout) { sets.push(bout) }
  }

  sets
}

spec fn Timeline.work_steps(self) -> [Step] { @steps.filter(step => step.activity is :work(_)) }

// The time from the end of each set to the start of the next is the rest that's due after it.
pub spec fn Timeline.rests_are(self, due: [Int]) -> Bool {
  work = @work_steps()
  work.size == due.size and every at in 1..work.size {
    work[at].start == work[at - 1].start + work[at - 1].seconds + due[at - 1]
  }
}

// Claims speak of the sets by this and by `efforts`, so that they don't rest on the code of `sets`.
pub spec fn Timeline.bouts(self) -> [Bout] { @steps.filter_map(step => step.bout()) }

// Waits are worked out from the start that a set has, which is the one that the sequence gives it.
pub spec fn Timeline.has_true_starts(self) -> Bool {
  every step in @steps {
    if step.activity is :work(bout) { bout.start == step.start }
  }
}

pub spec fn Timeline.efforts(self) -> [Effort] {
  @steps.filter_map(step => step.bout()).map(bout => bout.effort)
}

// A workout ends with its last set, since a rest after that would only keep people waiting.
fn schedule(bouts: [Bout], due: ProofOnly<[Int]>) -> Timeline {
  proved require laps.take_rests(bouts, due)
  proved require if bouts.first() is some(first) { first.start == 0 }
  claim result.rests_are(due)
  claim result.has_true_starts()
  claim result.seconds
    == bouts.sum(bout => bout.effort.work.seconds) + due[..max(due.size - 1, 0)].sum()
  claim identical(result.steps.filter_map(step => step.bout()), bouts)
  claim every at in 0..result.steps.size { is_timed_right(result.steps, at) }

  var timeline = Timeline {}
  for at, bout in bouts {
    spec steps = timeline.steps
    spec work = timeline.work_steps()

    invariant identical(steps.filter_map(step => step.bout()), bouts[..at])
    invariant if at == 0 {
      steps.is_empty()
    } else {
      steps.size > 0
        and work.size > 0
        and identical(steps[steps.size - 1].bout(), some(bouts[at - 1]))
        and timeline.seconds == work[work.size - 1].start + work[work.size - 1].seconds
    }

    invariant every earlier in 0..steps.size { is_timed_right(steps, earlier) }
    invariant timeline.rests_are(due[..at])
    invariant timeline.has_true_starts()
    invariant if at > 0 { timeline.seconds == laps.end_of(bouts[at - 1]) }
    invariant timeline.seconds
      == bouts[..at].sum(it => it.effort.work.seconds) + due[..max(at - 1, 0)].sum()

    rest = if at > 0 { rests.between(bouts[at - 1], bout) } else { 0 }
    if rest > 0 { timeline.add(rest, :rest) }
    timeline.add(bout.effort.work.seconds, :work(bout))
  }

  timeline
}

// A set lasts as long as its work. Between two sets there's one rest, of the length that's due,
// unless that's zero, and there are no other rests.
spec fn is_timed_right(steps: [Step], at: Int) -> Bool {
  require 0 <= at < steps.size

  match steps[at].activity {
    :work(bout) => steps[at].seconds == bout.effort.work.seconds
      and if at > 0 and steps[at - 1].activity is :work(previous) {
        rests.between(previous, bout) == 0
      }
    :rest => 0 < at < steps.size - 1
      and steps[at - 1].activity is :work(previous)
      and steps[at + 1].activity is :work(next)
      and steps[at].seconds == rests.between(previous, next)
  }
}

// The rests that fell due at a step. It's empty unless the step is a rest.
pub fn Timeline.endings_at(self, at: Size) -> List<rests.Ending> {
  if @steps[at].activity is :work(_) { return [] }
  (:work(previous), :work(next)) = (@steps[at - 1].activity, @steps[at + 1].activity)
    else panic("a rest is always between two sets")
  rests.endings(previous, next)
}

// The blocks that have a set in them. Having rounds isn't enough for that: a block's turn may never
// come, or the one around it or all that's in it may be left out.
pub fn Timeline.blocks_done(self) -> Set<Id> {
  Set.of(@sets().flat_map(bout => bout.laps.map(lap => lap.id)))
}

// The position of the step that's under way at this second, or none if the workout is over.
pub fn Timeline.position_at(self, second: Int) -> Size? {
  @steps.find_where(step => second < step.end())
}

// The first set after the step at this position.
pub fn Timeline.set_after(self, at: Size) -> Bout? {
  for step in @steps[at + 1..] {
    if step.activity is :work(bout) { return bout }
  }

  none
}

// What a timeline adds up to: the work for each muscle group and side, and the equipment changes.
import ./context { Effort }
import ./outline { Equipment, Muscle, Side }
import ./timeline { Step, Timeline }

// A timed set has seconds but no reps.
pub data Load { sets: Int = 0, reps: Int = 0, seconds: Int = 0 }

// `rest` is the time that there is to make the change, just before the set that starts at `start`.
pub data Change { start: Int, from: Equipment, to: Equipment, rest: Int }

// The load has each of these sets once, and no rest.
pub spec fn is_load_of(load: Load, sets: [Effort]) -> Bool {
  load.sets == sets.size
    and load.reps == sets.sum(effort => effort.work.reps else 0)
    and load.seconds == sets.sum(effort => effort.work.seconds)
}

pub spec fn sets_for(timeline: Timeline, muscle: Muscle) -> [Effort] {
  timeline.efforts().filter(effort => effort.work.exercise.muscles.has(muscle))
}

fn load_where(timeline: Timeline, counts: fn(Effort) -> Bool) -> Load {
  claim is_load_of(result, timeline.efforts().filter(counts))

  var load = Load {}
  for at, bout in timeline.sets() {
    invariant is_load_of(load, timeline.sets()[..at].map(it => it.effort).filter(counts))

    if not counts(bout.effort) { continue }
    load.sets += 1
    load.reps += bout.effort.work.reps else 0
    load.seconds += bout.effort.work.seconds
  }

  load
}

pub fn work(timeline: Timeline) -> Load {
  claim is_load_of(result, timeline.efforts())

  load_where(timeline, _ => true)
}

pub fn protected(timeline: Timeline) -> Load {
  claim is_load_of(result, timeline.efforts().filter(effort => effort.is_protected))

  load_where(timeline, effort => effort.is_protected)
}

pub fn on_side(timeline: Timeline, side: Side) -> Load {
  claim is_load_of(result, timeline.efforts().filter(effort => effort.side == side))

  load_where(timeline, effort => effort.side == side)
}

// A set counts in full for each muscle group that its exercise works.
pub fn for_muscle(timeline: Timeline, muscle: Muscle) -> Load {
  claim is_load_of(result, sets_for(timeline, muscle))

  load_where(timeline, effort => effort.work.exercise.muscles.has(muscle))
}

// The muscle groups that get any work, starting with the one that gets the most time.
pub fn by_muscle(timeline: Timeline) -> List<(Muscle, Load)> {
  claim every (muscle, load) in result { is_load_of(load, sets_for(timeline, muscle)) }
  claim every muscle: Muscle {
    result.any(((it, _)) => it == muscle) == (sets_for(timeline, muscle).size > 0)
  }

  claim result.all_distinct(((muscle, _)) => muscle)
  claim every at in 1..result.size { result[at - 1].1.seconds >= result[at].1.seconds }

  loads = Muscle.all.map(muscle => (muscle, for_muscle(timeline, muscle)))
  loads.filter(((_, load)) => load.sets > 0).sorted_by(((_, load)) => -load.seconds)
}

// A muscle group's time, as a share of the time of the one that works the longest.
pub fn percent_of_most(loads: [(Muscle, Load)], muscle: Muscle) -> Int {
  (_, load) = loads.first_where(((it, _)) => it == muscle) else return 0
  100 * load.seconds / (loads.map(((_, it)) => it.seconds).max() else load.seconds)
}

// The equipment to lay out, in the order in which it's first needed.
pub fn kit(timeline: Timeline) -> List<Equipment> {
  claim every piece: Equipment { result.has(piece) == pieces_used(timeline.steps).has(piece) }
  claim result.all_distinct(piece => piece)

  var needed = List<Equipment>()
  for step in timeline.steps {
    equipment = step.bout()?.effort.work.exercise.equipment else continue
    if equipment != :bodyweight and not needed.has(equipment) { needed.push(equipment) }
  }

  needed
}

// Picking up the first piece of equipment isn't a change, and nor is putting one down for a
// bodyweight exercise and then going back to it.
pub fn changes(timeline: Timeline) -> List<Change> {
  claim result == range_list(0, timeline.steps.size).filter_map(at => change_at(timeline.steps, at))

  // Nobody is told to put down what they aren't holding.
  claim every at in 1..result.size { result[at].from == result[at - 1].to }

  var found = List<Change>(), rest = 0
  var held: Equipment? = none
  for at, step in timeline.steps {
    invariant found == range_list(0, at).filter_map(it => change_at(timeline.steps, it))
    invariant held == pieces_used(timeline.steps[..at]).last()
    invariant rest == rest_before(timeline.steps, at)
    invariant if found.last() is some(latest) { held == latest.to }
    invariant every it in 1..found.size { found[it].from == found[it - 1].to }

    :work(bout) = step.activity else {
      rest = step.seconds
      continue
    }

    to = bout.effort.work.exercise.equipment
    if to != :bodyweight {
      if held is some(from) and from != to {
        found.push(Change { start: step.start, from, to, rest })
      }

      held = to
    }

    rest = 0
  }

  found
}

// The equipment that a step needs. A rest and a bodyweight exercise need none.
pub spec fn piece_for(step: Step) -> Equipment? {
  piece = try step.bout()?.effort.work.exercise.equipment
  if piece == :bodyweight { none } else { piece }
}

pub spec fn pieces_used(steps: [Step]) -> [Equipment] { steps.filter_map(step => piece_for(step)) }

// A set is a change if it needs a different piece from the last one that was used.
pub spec fn change_at(steps: [Step], at: Int) -> Change? {
  require 0 <= at < steps.size

  to = try piece_for(steps[at])
  from = try pieces_used(steps[..at]).last()
  if from == to { return none }
  Change { start: steps[at].start, from, to, rest: rest_before(steps, at) }
}

spec fn rest_before(steps: [Step], at: Int) -> Int {
  require 0 <= at <= steps.size

  if at > 0 and steps[at - 1].activity is :rest { steps[at - 1].seconds } else { 0 }
}

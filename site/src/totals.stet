// What a timeline adds up to: the work for each muscle group and side, and the equipment changes.
import ./context { Effort, Side }
import ./outline { Equipment, Muscle }
import ./timeline { Timeline }

// A timed set has seconds but no reps.
pub data Load { sets: Int = 0, reps: Int = 0, seconds: Int = 0 }

// `rest` is the time that there is to make the change, just before the set that starts at `start`.
pub data Change { start: Int, from: Equipment, to: Equipment, rest: Int }

fn load_where(timeline: Timeline, counts: fn(Effort) -> Bool) -> Load {
  var load = Load {}
  for step in timeline.steps {
    if step.activity is :work(bout) and counts(bout.effort) {
      load.sets += 1
      load.reps += bout.effort.work.reps else 0
      load.seconds += step.seconds
    }
  }

  load
}

pub fn work(timeline: Timeline) -> Load { load_where(timeline, _ => true) }

pub fn protected(timeline: Timeline) -> Load { load_where(timeline, effort => effort.is_protected) }

pub fn on_side(timeline: Timeline, side: Side) -> Load {
  load_where(timeline, effort => effort.side == side)
}

// A set counts in full for each muscle group that its exercise works.
pub fn for_muscle(timeline: Timeline, muscle: Muscle) -> Load {
  load_where(timeline, effort => effort.work.exercise.muscles.has(muscle))
}

// The muscle groups that get any work, starting with the one that gets the most time.
pub fn by_muscle(timeline: Timeline) -> List<(Muscle, Load)> {
  loads = Muscle.all.map(muscle => (muscle, for_muscle(timeline, muscle)))
  loads.filter(((_, load)) => load.sets > 0).sorted_by(((_, load)) => -load.seconds)
}

// A muscle group's time, as a share of the time of the one that works the longest.
pub fn percent_of_most(loads: [(Muscle, Load)], muscle: Muscle) -> Int {
  (_, load) = loads.first_where(((it, _)) => it == muscle) else return 0
  100 * load.seconds / (loads.map(((_, it)) => it.seconds).max() else load.seconds)
}

// The equipment to lay out, in the order in which it's first needed.
pub fn kit(timeline: Timeline) -> List<Equipment> {
  var needed = List<Equipment>()
  for step in timeline.steps {
    equipment = step.bout()?.effort.work.exercise.equipment else continue
    if equipment != :bodyweight and not needed.has(equipment) { needed.push(equipment) }
  }

  needed
}

// Picking up the first piece of equipment isn't a change, and nor is putting one down for a
// bodyweight exercise and then going back to it.
pub fn changes(timeline: Timeline) -> List<Change> {
  var found = List<Change>(), rest = 0
  var held: Equipment? = none
  for step in timeline.steps {
    :work(bout) = step.activity else {
      rest = step.seconds
      continue
    }

    to = bout.effort.work.exercise.equipment
    if to != :bodyweight {
      if held is some(from) and from != to {
        found.push(Change { start: step.start, from, to, rest })
      }

      held = to
    }

    rest = 0
  }

  found
}

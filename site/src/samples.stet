// The workouts that a new catalog starts with.
import ./edits
import ./movements { named }
import ./outline { Amount, Block, Ladder, Pace, Rest, Rounds }

pub fn all() -> List<Block> {
  [kettlebell_ladders(), hotel_pyramid(), heavy_pairs(), intervals()]
}

// A new workout has a protected warm-up and an empty circuit to fill.
pub fn starter() -> Block {
  workout("New workout", 30, 15, [
    warm_up(1, [named("Jumping jacks"), named("Hip opener")]),
    Block { ..circuit("Main circuit", 3, []), round_rest: 60 },
  ])
}

fn kettlebell_ladders() -> Block {
  one_arm =
    circuit("One arm", 1, [doing("Clean and press", :reps(3)), doing("Single-arm row", :reps(4))])
  push_or_pull =
    rotation("Push or pull", 1, [doing("Push-up", :reps(6)), doing("Pull-up", :reps(2))])
  climb = circuit("The climb", 4, [
    doing("Goblet squat", :reps(6)),
    Block { ..one_arm, sides: :paired, rest: 10, round_rest: 30 },
    push_or_pull,
    Block { ..doing("Kettlebell swing", :reps(10)), pace: 15 },
  ])
  finisher =
    circuit("Finisher", 4, [doing("Jump rope", :seconds(30)), doing("Plank", :seconds(20))])

  workout("Kettlebell Ladders", 30, 20, [
    warm_up(2, [named("Jumping jacks"), named("Hip opener"), doing("Air squat", :reps(10))]),
    Block {
      ..climb,
      ladder: Ladder { reps: 2 },
      round_rest: 75,
      priority: :high,
      fewest_rounds: 2,
    },
    Block { ..finisher, rest: 10, round_rest: 20, priority: :low, fewest_rounds: 0 },
  ])
}

fn hotel_pyramid() -> Block {
  pyramid = circuit("Pyramid", 7, [
    doing("Push-up", :reps(4)), doing("Air squat", :reps(8)), doing("Reverse lunge", :reps(3)),
  ])
  core = rotation("Core", 6, [named("Hollow hold"), named("Side plank"), named("Dead bug")])

  workout("Hotel Room Pyramid", 25, 10, [
    warm_up(1, [named("High knees"), named("Arm circles"), named("Inchworm"), named("Hip opener")]),
    Block {
      ..pyramid,
      ladder: Ladder { reps: 2, is_pyramid: true },
      round_rest: 40,
      fewest_rounds: 3,
    },
    Block { ..core, round_rest: 20, priority: :low, fewest_rounds: 0 },
    cool_down(),
  ])
}

fn heavy_pairs() -> Block {
  squat_and_pull =
    circuit("Squat and pull", 5, [doing("Back squat", :reps(7)), doing("Pull-up", :reps(8))])
  press_and_hinge =
    circuit("Press and hinge", 4, [named("Bench press"), named("Romanian deadlift")])
  extras = circuit("Extras", 3, [named("Split squat"), named("Farmer's carry")])

  workout("Heavy Supersets", 40, 45, [
    warm_up(2, [named("Rowing"), named("Band pull-apart"), named("Glute bridge")]),
    Block {
      ..squat_and_pull,
      ladder: Ladder { reps: -1 },
      round_rest: 120,
      priority: :high,
      fewest_rounds: 3,
    },
    Block { ..press_and_hinge, round_rest: 90, fewest_rounds: 2 },
    Block { ..extras, pace: 30, rest: 20, round_rest: 60, priority: :low, fewest_rounds: 0 },
  ])
}

fn intervals() -> Block {
  legs = rotation("Legs", 4, [doing("High knees", :seconds(20)), doing("Air squat", :seconds(20))])
  floor =
    rotation("Floor", 4, [doing("Burpee", :seconds(20)), doing("Mountain climbers", :seconds(20))])
  waves =
    rotation("Waves", 4, [Block { ..legs, fewest_rounds: 4 }, Block { ..floor, fewest_rounds: 4 }])

  workout("Twenty On, Ten Off", 20, 10, [
    warm_up(2, [named("Jumping jacks"), named("Inchworm")]),
    Block { ..waves, round_rest: 60 },
    cool_down(),
  ])
}

fn warm_up(rounds: Rounds, children: [Block]) -> Block {
  Block { ..circuit("Warm-up", rounds, children), rest: 5, round_rest: 20, priority: :protected }
}

fn cool_down() -> Block {
  stretches = circuit("Cool-down", 1, [named("Hamstring stretch"), named("Child's pose")])
  Block { ..stretches, rest: 5, priority: :high, fewest_rounds: 0 }
}

// An exercise from the library, with another amount.
fn doing(name: Str, amount: Amount) -> Block {
  var block = named(name)
  if edit block.kind is :exercise(exercise) { exercise.amount = amount }
  block
}

fn circuit(name: Str, rounds: Rounds, children: [Block]) -> Block {
  Block { id: 0, name, kind: :circuit, rounds, children }
}

fn rotation(name: Str, rounds: Rounds, children: [Block]) -> Block {
  Block { id: 0, name, kind: :rotation, rounds, children }
}

fn workout(name: Str, pace: Pace, rest: Rest, children: [Block]) -> Block {
  var root = Block { ..circuit(name, 1, children), pace, rest }
  _ = edits.renumber(edit root, 0)
  root
}

// Common exercises, so that the coach needn't fill in the muscles and equipment for each.
import text_search
import ./outline { Amount, Block, Equipment, Exercise, Muscle }

const library: List<Block> = [
  movement("Air squat", :reps(12), :bodyweight, [:quads, :glutes]),
  movement("Arm circles", :seconds(30), :bodyweight, [:shoulders]),
  movement("Back squat", :reps(5), :barbell, [:quads, :glutes, :core]),
  movement("Band pull-apart", :reps(12), :band, [:back, :shoulders]),
  movement("Bench press", :reps(6), :barbell, [:chest, :arms, :shoulders]),
  movement("Biceps curl", :reps(10), :dumbbells, [:arms]),
  movement("Box jump", :reps(8), :bench, [:quads, :glutes, :calves]),
  movement("Burpee", :reps(8), :bodyweight, [:chest, :quads, :core]),
  movement("Calf raise", :reps(15), :bodyweight, [:calves]),
  movement("Child's pose", :seconds(60), :bodyweight, []),
  one_sided("Clean and press", :reps(5), :kettlebell, [:shoulders, :arms, :glutes]),
  movement("Dead bug", :reps(10), :bodyweight, [:core]),
  movement("Deadlift", :reps(5), :barbell, [:hamstrings, :glutes, :back]),
  movement("Dip", :reps(10), :bench, [:arms, :chest]),
  movement("Farmer's carry", :seconds(40), :dumbbells, [:arms, :core, :back]),
  movement("Glute bridge", :reps(12), :bodyweight, [:glutes, :hamstrings]),
  movement("Goblet squat", :reps(8), :kettlebell, [:quads, :glutes]),
  one_sided("Hamstring stretch", :seconds(30), :bodyweight, []),
  movement("High knees", :seconds(30), :bodyweight, [:quads, :calves]),
  one_sided("Hip opener", :seconds(30), :bodyweight, []),
  movement("Hollow hold", :seconds(30), :bodyweight, [:core]),
  movement("Inchworm", :reps(5), :bodyweight, [:core, :shoulders, :hamstrings]),
  movement("Jump rope", :seconds(45), :rope, [:calves]),
  movement("Jumping jacks", :seconds(40), :bodyweight, [:calves, :shoulders]),
  movement("Kettlebell swing", :reps(12), :kettlebell, [:glutes, :hamstrings, :back]),
  movement("Mountain climbers", :seconds(30), :bodyweight, [:core, :shoulders]),
  movement("Overhead press", :reps(8), :dumbbells, [:shoulders, :arms]),
  movement("Plank", :seconds(30), :bodyweight, [:core]),
  movement("Pull-up", :reps(5), :bar, [:back, :arms]),
  movement("Push-up", :reps(10), :bodyweight, [:chest, :arms]),
  one_sided("Reverse lunge", :reps(8), :bodyweight, [:quads, :glutes]),
  movement("Romanian deadlift", :reps(10), :dumbbells, [:hamstrings, :glutes]),
  movement("Rowing", :seconds(120), :rower, [:back, :quads]),
  one_sided("Side plank", :seconds(25), :bodyweight, [:core]),
  one_sided("Single-arm row", :reps(8), :kettlebell, [:back, :arms]),
  one_sided("Split squat", :reps(8), :dumbbells, [:quads, :glutes]),
  one_sided("Step-up", :reps(8), :bench, [:quads, :glutes]),
  movement("Superman", :reps(10), :bodyweight, [:back, :glutes]),
  movement("Wall ball", :reps(12), :ball, [:quads, :shoulders]),
  movement("Wall sit", :seconds(40), :bodyweight, [:quads]),
]

fn movement(name: Str, amount: Amount, equipment: Equipment, muscles: [Muscle]) -> Block {
  Block { id: 0, name, kind: :exercise(Exercise { amount, muscles, equipment }) }
}

fn one_sided(name: Str, amount: Amount, equipment: Equipment, muscles: [Muscle]) -> Block {
  Block { ..movement(name, amount, equipment, muscles), sides: :paired }
}

// The library's exercise of this name, or else a plain one for the coach to fill in.
pub fn named(name: Str) -> Block {
  library.first_where(block => block.name == name) else movement(name, :reps(10), :bodyweight, [])
}

pub fn search(typed: Str) -> List<Text> {
  library.map(block => block.name).filter(name => text_search.contains(name, typed))
}

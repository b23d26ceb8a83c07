// Workouts on the clock that several tests use. A rep takes 3 s, and no rests are set.
import ./helpers { circuit, hold, on_clock, reps, rotation, workout }
import ./outline { Block, Ladder, Rounds }

pub fn every_minute(children: [Block]) -> Block {
  on_clock(60, circuit("Every minute", 10, children))
}

pub fn swings_then_plank() -> Block {
  workout([every_minute([reps("Swing", 10)]), hold("Plank", 60)])
}

// Its sets take 36, 45, 54, 63 and 72 s.
pub fn climb() -> Block {
  rounds = on_clock(60, circuit("Climb", 5, [reps("Burpee", 12)]))
  workout([Block { ..rounds, ladder: Ladder { reps: 3 } }])
}

pub fn waves() -> Block {
  circuit("Waves", 2, [on_clock(60, Block { ..hold("Row", 40), rounds: 3 })])
}

pub fn three_in_turn(push_ups: Rounds = 1) -> Block {
  turns = [reps("Swing", 10), Block { ..reps("Push-up", 8), rounds: push_ups }, hold("Plank", 40)]
  workout([
    Block { ..hold("Warm-up", 180), priority: :protected },
    on_clock(60, rotation("Turns", 12, turns)),
  ])
}

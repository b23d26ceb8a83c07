// Workouts that several tests use. A rep takes 3 s, and no rests are set.
import ./helpers { circuit, hold, on_clock, reps, rotation, switching, workout }
import ./outline { Block, Ladder, Rounds }

pub fn every_minute(children: [Block]) -> Block {
  on_clock(60, circuit("Every minute", 10, children))
}

pub fn swings_then_plank() -> Block {
  workout([every_minute([reps("Swing", 10)]), hold("Plank", 60)])
}

// Its sets take 36, 45, 54, 63 and 72 s.
pub fn climb() -> Block {
  rounds = on_clock(60, circuit("Climb", 5, [reps("Burpee", 12)]))
  workout([Block { ..rounds, ladder: Ladder { reps: 3 } }])
}

pub fn waves() -> Block {
  circuit("Waves", 2, [on_clock(60, Block { ..hold("Row", 40), rounds: 3 })])
}

pub fn three_in_turn(push_ups: Rounds = 1) -> Block {
  turns = [reps("Swing", 10), Block { ..reps("Push-up", 8), rounds: push_ups }, hold("Plank", 40)]
  workout([
    Block { ..hold("Warm-up", 180), priority: :protected },
    on_clock(60, rotation("Turns", 12, turns)),
  ])
}

pub fn snatches() -> Block { switching(every_minute([reps("Snatch", 5)])) }

pub fn snatches_then_plank() -> Block { workout([snatches(), hold("Plank", 60)]) }

pub fn side_plank() -> Block {
  switching(Block { ..hold("Side plank", 30), rounds: 4, rest: 10 })
}

pub fn presses(is_pyramid: Bool = false) -> Block {
  rounds = switching(circuit("Presses", 6, [reps("Press", 4)]))
  Block { ..rounds, ladder: Ladder { reps: 2, is_pyramid }, round_rest: 20 }
}

pub fn clean_and_carry() -> Block {
  switching(rotation("Turns", 8, [reps("Clean", 5), hold("Carry", 30)]))
}

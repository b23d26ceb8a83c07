// What the search for a shorter version turns: one knob for each block that may lose rounds.
import ./outline { Block, Id, Priority, Rounds, Side, max_rounds }
import ./priorities {
  are_knobs_of, are_spent_below, are_whole_from, has_core, seconds_below, spares, trimmed_below,
}
import ./timeline { Timeline }
import ./trim

pub data Knob {
  id: Id,
  name: Text,
  priority: Priority,

  // These four count rounds as the outline writes them. The search turns `kept` between `fewest`
  // and `written`, a cycle at a time.
  written: Rounds,
  fewest: Rounds,
  cycle: trim.Cycle,
  kept: Rounds,

  // This alone counts rounds that are done. It's one more than `written` if that evens the sides.
  done_in_full: Rounds,
}

// The blocks that may lose rounds, in reading order.
pub fn knobs_of(block: Block, inherited: Priority = :normal, side: Side = :both) -> List<Knob> {
  claim identical(result, priorities.knobs_in(block, inherited, side))

  priority = block.priority else inherited
  if priority == :protected { return [] }
  inside = block.children.flat_map(
    child => knobs_of(child, inherited: priority, side: block.side_inside(side))
  )
  fewest = trim.fewest_allowed(block, side)
  if fewest == block.rounds { return inside }
  [
    Knob {
      id: block.id,
      name: block.name,
      priority,
      written: block.rounds,
      fewest,
      cycle: trim.cycle_of(block, side),
      kept: block.rounds,
      done_in_full: block.rounds_done(side),
    },
  ] + inside
}

// The written rounds may end in mid-cycle, and then that part goes first and comes back last.
pub fn Knob.with_less(self) -> Int {
  claim if @fewest % @cycle == 0 and @fewest < @kept { @fewest <= result < @kept }

  (@kept - 1) / @cycle * @cycle
}

pub fn Knob.with_more(self) -> Int { min(@kept + @cycle, @written) }

// Shares are compared as whole thousandths. Two that differ are more than 1/30 of 1/30 apart, so
// rounding never makes them tie.
const whole_share = 1000

expect whole_share >= max_rounds * max_rounds

// Rounds are taken from the lowest priority first. Among equals, the cut falls on the block that
// will keep the largest share of its rounds, and then on the later one.
pub fn Knob.rank(self, rounds_after_cut: Int, position: Int) -> (Int, Int, Int) {
  share = whole_share * rounds_after_cut / @done_in_full
  (Int(@priority), -share, -position)
}

pub fn positions(knobs: [Knob]) -> List<Int> { List.filled_by(knobs.size, at => Int(at)) }

// The outline with the rounds that the knobs have kept.
pub fn version(root: Block, knobs: [Knob]) -> Block {
  claim trim.is_trim_of(result, root)
  claim every spared: Priority {
    if are_knobs_of(knobs, root) and are_whole_from(knobs, spared) {
      spares(result, root, spared, :normal)
        and if are_spent_below(knobs, spared) {
          identical(result, trimmed_below(root, spared, :normal, :both))
        }
    }
  }

  plan = Map.of(knobs, knob => (knob.id, Int(knob.kept)))
  short = trim.apply(root, plan)

  prove every spared: Priority {
    if are_knobs_of(knobs, root) and are_whole_from(knobs, spared) {
      spares(short, root, spared, :normal)
    }
  } by {
    priorities.plan_spares(short, root, plan, spared, :normal, :both)
  }

  prove every spared: Priority {
    if are_knobs_of(knobs, root)
        and are_whole_from(knobs, spared)
        and are_spent_below(knobs, spared) {
      identical(short, trimmed_below(root, spared, :normal, :both))
    }
  } by {
    priorities.plan_trims_below(short, root, plan, spared, :normal, :both)
  }

  short
}

pub fn duration(root: Block, knobs: [Knob]) -> Int {
  claim result >= 0 and trim.can_take(root, result)
  claim if has_core(root) { result > 0 }
  claim every spared: Priority {
    if are_knobs_of(knobs, root)
        and are_whole_from(knobs, spared)
        and are_spent_below(knobs, spared) {
      result == seconds_below(root, spared)
    }
  }

  Timeline.of(version(root, knobs)).seconds
}

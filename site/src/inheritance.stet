// What a block would get from the blocks around it, and which of them it comes from.
import ./context { usual_pace }
import ./outline { Block, Pace, Priority, Rest }

pub data Inherited<T> { value: T, from: Text? = none }

// In each of these, `around` has the blocks from the root down to the parent.
pub fn pace(around: [Block]) -> Inherited<Pace> {
  giver: read Block? = around.last_where(block => block.pace is not none)
  Inherited { value: giver?.pace else usual_pace, from: giver?.name }
}

pub fn rest(around: [Block]) -> Inherited<Rest> {
  giver: read Block? = around.last_where(block => block.rest is not none)
  Inherited { value: giver?.rest else 0, from: giver?.name }
}

// Nothing inside a protected block can opt out of its protection.
pub fn priority(around: [Block]) -> Inherited<Priority> {
  protector: read Block? = around.first_where(block => block.priority == :protected)
  giver: read Block? = protector else around.last_where(block => block.priority is not none)
  Inherited { value: giver?.priority else :normal, from: giver?.name }
}

// The outermost block that sets a side decides it.
pub fn side_giver(around: [Block]) -> read Block? { around.first_where(block => block.sets_side()) }

// Whether a block around the last one on this path has set the side.
pub fn has_side(path: [Block]) -> Bool { side_giver(path[..path.size - 1]) is not none }

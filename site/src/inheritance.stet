// What a block would get from the blocks around it, and which of them it comes from.
import ./context { usual_pace }
import ./outline { Block, Pace, Priority, Rest, Side, SideChoice }

pub data Inherited<T> { value: T, from: Text? = none }

// In each of these, `around` has the blocks from the root down to the parent.
pub fn pace(around: [Block]) -> Inherited<Pace> {
  giver: read Block? = around.last_where(block => block.pace is not none)
  Inherited { value: giver?.pace else usual_pace, from: giver?.name }
}

pub fn rest(around: [Block]) -> Inherited<Rest> {
  giver: read Block? = around.last_where(block => block.rest is not none)
  Inherited { value: giver?.rest else 0, from: giver?.name }
}

// Nothing inside a protected block can opt out of its protection.
pub fn priority(around: [Block]) -> Inherited<Priority> {
  protector: read Block? = around.first_where(block => block.priority == :protected)
  giver: read Block? = protector else around.last_where(block => block.priority is not none)
  Inherited { value: giver?.priority else :normal, from: giver?.name }
}

pub fn side(around: [Block]) -> Inherited<Side> {
  giver = side_giver(around) else return Inherited { value: :both }
  Inherited { value: giver.side_inside(:both), from: giver.name }
}

// The choice of sides that the sets inside these blocks go by.
pub fn side_choice(around: [Block]) -> SideChoice { side_giver(around)?.sides else :together }

// The outermost block that sets a side decides it.
fn side_giver(around: [Block]) -> read Block? {
  around.first_where(block => block.sides != :together)
}

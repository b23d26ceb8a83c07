// A block as catalogs and files hold it. It differs only in having two flags for its sides, which
// is the form that they've always had.
import ./outline { Block, Id, Interval, Kind, Ladder, Pace, Priority, Rest, Rounds }

pub data SavedBlock {
  id: Id,
  name: Text,
  kind: Kind,
  children: List<SavedBlock> = [],
  rounds: Rounds = 1,
  ladder: Ladder = Ladder {},
  is_paired: Bool = false,
  switches_sides: Bool = false,
  pace: Pace? = none,
  rest: Rest? = none,
  round_rest: Rest = 0,
  interval: Interval? = none,
  priority: Priority? = none,
  fewest_rounds: Rounds = 1,
} where not (is_paired and switches_sides)

pub fn SavedBlock.of(block: Block) -> SavedBlock {
  // A field that's added to Block and forgotten here breaks this.
  claim identical(result.to_block(), block)

  SavedBlock {
    id: block.id,
    name: block.name,
    kind: block.kind,
    children: block.children.map(child => SavedBlock.of(child)),
    rounds: block.rounds,
    ladder: block.ladder,
    is_paired: block.sides == :paired,
    switches_sides: block.sides == :switching,
    pace: block.pace,
    rest: block.rest,
    round_rest: block.round_rest,
    interval: block.interval,
    priority: block.priority,
    fewest_rounds: block.fewest_rounds,
  }
}

pub fn SavedBlock.to_block(self) -> Block {
  Block {
    id: @id,
    name: @name,
    kind: @kind,
    children: @children.map(child => child.to_block()),
    rounds: @rounds,
    ladder: @ladder,
    sides: if @is_paired { :paired } else if @switches_sides { :switching } else { :together },
    pace: @pace,
    rest: @rest,
    round_rest: @round_rest,
    interval: @interval,
    priority: @priority,
    fewest_rounds: @fewest_rounds,
  }
}

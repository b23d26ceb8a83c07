// Finding and rearranging the blocks of an outline. An edit that names a missing block does
// nothing, since another tab may have removed it.
import ./outline { Block, Id }

// Where a block goes: inside `parent`, and before one of its children or else at the end.
pub data Place { parent: Id, before: Id? = none }

// The block and all that it holds, in reading order.
pub fn ids(block: Block) -> List<Id> {
  claim result == all_ids(block)

  [block.id] + block.children.flat_map(child => ids(child))
}

pub spec fn all_ids(block: Block) -> [Id] {
  [block.id] + block.children.flat_map(child => all_ids(child))
}

pub spec fn has_distinct_ids(root: Block) -> Bool { all_ids(root).all_distinct(id => id) }

// The blocks from `root` down to the one with this id, or no blocks if it isn't there.
pub fn path_to(root: Block, id: Id) -> List<Block> {
  if root.id == id { return [root] }
  for child in root.children {
    below = path_to(child, id)
    if not below.is_empty() { return [root] + below }
  }

  []
}

// The blocks on a path that are around its last one.
pub fn around(path: [Block]) -> [Block] { path[..path.size - 1] }

pub fn find(root: Block, id: Id) -> Block? { path_to(root, id).last() }

pub fn change(edit root: Block, id: Id, make_change: fn(edit Block)) {
  if root.id == id { return make_change(edit root) }
  for edit child in root.children { change(edit child, id, make_change) }
}

// The place that "Add" means while a block is selected: at the end of a group, or after an
// exercise.
pub fn place_for(root: Block, selected: Id) -> Place {
  block = find(root, selected) else return Place { parent: root.id }
  if block.is_exercise() { place_after(root, selected) } else { Place { parent: selected } }
}

fn place_after(root: Block, id: Id) -> Place {
  [.., parent, _] = path_to(root, id) else return Place { parent: root.id }
  at = parent.children.find_where(child => child.id == id) else panic("a path leads to its block")
  Place { parent: parent.id, before: parent.children.get(at + 1)?.id }
}

// Gives the new block and all that it holds unused ids, and returns its own.
pub fn add(edit root: Block, place: Place, take block: Block) -> Id {
  id = unused_id(root)
  _ = renumber(edit block, id)
  insert(edit root, place, block)
  id
}

// Numbers a branch in reading order, and returns the first id that it didn't use.
pub fn renumber(edit block: Block, first: Id) -> Id {
  block.id = first
  var next = first + 1
  for edit child in block.children { next = renumber(edit child, next) }
  next
}

fn unused_id(root: Block) -> Id { (ids(root).max() else root.id) + 1 }

fn insert(edit root: Block, place: Place, block: Block) {
  change(edit root, place.parent, parent => {
    at = parent.children.find_where(child => child.id == place.before) else parent.children.size
    parent.children.insert(at, block)
  })
}

pub fn remove(edit root: Block, id: Id) {
  root.children.retain(child => child.id != id)
  for edit child in root.children { remove(edit child, id) }
}

// A block can't go inside itself or inside an exercise.
pub fn move(edit root: Block, id: Id, place: Place) {
  block = copy (find(root, id) else return)
  parent = find(root, place.parent) else return
  if parent.is_exercise() or ids(block).has(place.parent) or place.before == id { return }
  remove(edit root, id)
  insert(edit root, place, block)
}

// Returns the copy's id.
pub fn duplicate(edit root: Block, id: Id) -> Id {
  block = copy (find(root, id) else return id)
  place = place_after(root, id)
  add(edit root, place, block)
}

// Puts a block inside a new one of two rounds, and returns that one's id.
pub fn wrap(edit root: Block, id: Id) -> Id {
  outer_id = unused_id(root)
  change(edit root, id, block => {
    block = Block { id: outer_id, name: "Rounds", kind: :circuit, rounds: 2, children: [block] }
  })

  outer_id
}

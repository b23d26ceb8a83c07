import ./movements

test "every exercise in the samples is in the library" {
  for root in all() + [starter()] {
    for id in edits.ids(root) {
      block = edits.find(root, id) else panic("an id names a block")
      if block.is_exercise() { expect movements.search(block.name).has(block.name) }
    }
  }
}

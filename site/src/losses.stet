// The exercises that a shorter version no longer does.
import ./context { Context, Effort }
import ./edits
import ./efforts
import ./outline { Block }
import ./timeline { Timeline }

pub fn names(full: Block, short: Timeline) -> List<Text> {
  claim are_named(result, efforts.of_block(full, Context {}), short.efforts())

  still_done = names_in(short.sets().map(bout => bout.effort))
  done_in_full = Timeline.of(full).sets().map(bout => bout.effort)
  written = names_in(in_outline_order(done_in_full, full))
  written.filter(name => not still_done.has(name))
}

// These are just the names that have a set in the full version and none in the short, each once.
pub spec fn are_named(lost: [Text], full: [Effort], short: [Effort]) -> Bool {
  lost.all_distinct(name => name) and every name: Text {
    lost.has(name) == (has_set_of(name, full) and not has_set_of(name, short))
  }
}

spec fn has_set_of(name: Text, sets: [Effort]) -> Bool { sets.any(set => set.work.name == name) }

// Where blocks alternate, exercises aren't first done in the order in which they're written.
fn in_outline_order(sets: [Effort], root: Block) -> List<Effort> {
  claim every name: Text { has_set_of(name, result) == has_set_of(name, sets) }

  ids = edits.ids(root)
  sets.sorted_by(set => ids.find(set.work.id) else panic("every set comes from the outline"))
}

fn names_in(sets: [Effort]) -> List<Text> {
  claim result.all_distinct(name => name)
  claim every name: Text { result.has(name) == has_set_of(name, sets) }

  Set.of(sets.map(set => set.work.name)).into_list()
}

// What the coach does with whole cards: starting, copying, deleting, and moving them as files.
import json
import router
import widgets/toasts
import ./catalog { Card }
import ./edits
import ./outline { Block }
import ./samples
import ./shelf

// A card at this page's limits is far smaller than this.
const max_file_bytes = 1_000_000

pub fn start_new() { router.push("/?card={shelf.add(samples.starter())}") }

pub fn duplicate(card: Card) {
  id = shelf.add(
    Block { ..card.root, name: "{card.root.name} (copy)" },
    source: card.source,
    after: card.id,
  )
  router.push("/?card={id}")
}

pub action delete(id: Int) {
  overlap if running

  (at, card) = shelf.remove(id) else return
  router.replace("/")
  if await toasts.show_with_button("Deleted “{card.root.name}”.", "Undo") {
    shelf.restore(at, card)
  }
}

pub fn download(card: Card) {
  Files.download(
    Files.from_bytes("{card.root.name}.json", "application/json", catalog.to_text(card).bytes)
  )
}

pub action open_file(file: File) {
  queue if running

  text = if Files.size(file) <= max_file_bytes { await Files.read_text(file) } else { none }
  if text is some(saved) and json.try_decode<Card>(saved) is some(card) {
    // A file's ids may be any numbers, and new blocks count up from the largest.
    var root = copy card.root
    _ = edits.renumber(edit root, 0)
    _ = shelf.add(root, source: card.source)
    toasts.show("Added “{card.root.name}” to the catalog.", kind: :success)
  } else {
    toasts.show("{Files.name(file)} isn't a workout that this page can read.", kind: :error)
  }
}

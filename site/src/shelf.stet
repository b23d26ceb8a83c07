// The catalog as this browser keeps it. Every change is saved at once.
import storage
import ./catalog { Card, Catalog, Source }
import ./outline { Block }

live store = storage.slot(
  "catalog",
  Catalog.of_samples(),
  to_text: catalog.to_text<Catalog>,
  shows_notice: false,
)

pub live cards = @store.value.cards
pub live has_save_failed = @store.has_failed
pub live is_unreadable = @store.is_unreadable

pub fn add(root: Block, source: Source? = none, after: Int? = none) -> Int {
  @store.change(saved => saved.add(root, source: source, after: after))
}

pub fn replace_root(id: Int, from: Block, root: Block) -> Bool {
  @store.change(saved => saved.replace_root(id, from, root))
}

pub fn remove(id: Int) -> (Size, Card)? { @store.change(saved => saved.remove(id)) }

pub fn restore(at: Size, card: Card) { @store.change(saved => saved.restore(at, card)) }

// The catalog as this browser keeps it. Every change is saved at once.
import storage
import ./catalog { Catalog }
import ./outline { Block }

live store = storage.slot("catalog", Catalog.of_samples(), to_text: catalog.to_text<Catalog>)

pub live cards = @store.value.cards
pub live is_unreadable = @store.is_unreadable

pub fn set_root(id: Int, root: Block) { @store.change(saved => saved.set_root(id, root)) }

// The catalog as this browser keeps it. Every change is saved at once.
import storage
import ./catalog { Catalog }

live store = storage.slot("catalog", Catalog.of_samples(), to_text: catalog.to_text<Catalog>)

pub live cards = @store.value.cards
pub live is_unreadable = @store.is_unreadable

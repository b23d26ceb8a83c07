// The coach's workouts, each on a card, and the text in which they're saved.
import json { Json }
import ./limits
import ./outline { Block }
import ./samples

// The workout that a shorter card was made from, as it was at the time.
pub data Source { title: Text, seconds: Size }

// The root block has the workout's title, and the pace and rest that everything else inherits.
pub data Card { key id: Int, root: Block, source: Source? = none }
  where limits.problem(root) is none, "isn't an outline within this page's limits"

pub data Catalog { cards: List<Card>, next_id: Int }

pub Card is Json
pub Catalog is Json

pub fn Catalog.of_samples() -> Catalog {
  var catalog = Catalog { cards: [], next_id: 1 }
  for root in samples.all() { _ = catalog.add(root) }
  catalog
}

pub fn Catalog.find(self, id: Int) -> Card? { @cards.first_where(card => card.id == id) }

// The new card goes right after the one named by `after`, or else last. Returns its id.
pub fn Catalog.add(edit self, take root: Block, source: Source? = none, after: Int? = none) -> Int {
  id = @next_id
  @next_id += 1
  at = @cards.find_where(card => card.id == after).map(found => found + 1) else @cards.size
  @cards.insert(at, Card { id, root, source })
  id
}

// Returns false if the card's outline is no longer `from`, since another tab has then changed it.
pub fn Catalog.replace_root(edit self, id: Int, from: Block, root: Block) -> Bool {
  claim result == any card in old @cards { card.id == id and card.root == from }
  claim if result {
    any card in @cards { card.id == id and identical(card.root, root) }
  }

  // No outline but the one that was edited is ever lost.
  claim every card in old @cards { (card.id == id and card.root == from) or @cards.has(card) }

  at = @cards.find_where(card => card.id == id and card.root == from) else return false
  @cards[at] = Card { ..@cards[at], root }
  true
}

// Returns the card and where it was, for `restore`.
pub fn Catalog.remove(edit self, id: Int) -> (Size, Card)? {
  at = try @cards.find_where(card => card.id == id)
  (at, @cards.remove(at))
}

pub fn Catalog.restore(edit self, at: Size, card: Card) {
  if @find(card.id) is none { @cards.insert(min(at, @cards.size), card) }
}

pub fn to_text<T: Json>(value: T) -> Text {
  json.encode_deep(value) catch _ { panic("a card's outline is only a few blocks deep") }
}

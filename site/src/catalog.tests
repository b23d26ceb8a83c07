import ./helpers { Line, circuit, outline_of, pair, reps, switching, workout }
import ./timeline { Timeline }

test "a card goes after the one that it came from, and an id is never used twice" {
  var catalog = Catalog.of_samples()
  expect catalog.add(samples.starter(), after: 2) == 5
  _ = catalog.remove(5)
  expect catalog.add(samples.starter(), after: 1) == 6
  expect catalog.cards.map(card => card.id) == [1, 6, 2, 3, 4]
}

test "a removed card comes back where it was, and only once" {
  var catalog = Catalog.of_samples()
  (at, card) = catalog.remove(2) else panic("the samples have a second card")
  catalog.restore(at, card)
  catalog.restore(at, card)
  expect catalog == Catalog.of_samples()
}

test "a card reads back as it was saved" (lines: List<Line>) {
  root = outline_of(lines)
  if limits.problem(root) is not none { return }
  card = Card { id: 1, root, source: Source { title: "Long", seconds: 90 } }
  expect json.try_decode<Card>(to_text(card)) == card
}

test "a saved card that's over the limits isn't read" {
  saved = to_text(Card {
    id: 1,
    root: workout([circuit("A", 7, [circuit("B", 7, [circuit("C", 7, [reps("D", 1)])])])]),
  })

  expect json.try_decode<Card>(saved) is not none
  expect json.try_decode<Card>(saved.replace(`"rounds":7`, `"rounds":30`)) is none
}

test "a card is saved in the form that it has always had, with two flags for a block's sides" {
  card = Card { id: 1, root: workout([pair([switching(reps("A", 1))])]) }
  saved = """
    \{"id":1,"root":\{"id":0,"name":"Workout","kind":"circuit","children":[
    \{"id":1,"name":"Pair","kind":"circuit","children":[
    \{"id":2,"name":"A","kind":\{"exercise":\{"amount":\{"reps":1},"muscles":[],
    "equipment":"bodyweight","follows_ladders":true}},"children":[],
    "rounds":1,"ladder":\{"reps":0,"seconds":0,"is_pyramid":false},
    "is_paired":false,"switches_sides":true,"round_rest":0,"fewest_rounds":1}],
    "rounds":1,"ladder":\{"reps":0,"seconds":0,"is_pyramid":false},
    "is_paired":true,"switches_sides":false,"round_rest":0,"fewest_rounds":1}],
    "rounds":1,"ladder":\{"reps":0,"seconds":0,"is_pyramid":false},
    "is_paired":false,"switches_sides":false,"round_rest":0,"fewest_rounds":1}}
    """
  expect to_text(card) == saved.replace("\n", "")
  expect json.try_decode<Card>(saved) == card
}

test "a saved card that has both switches for sides on isn't read" {
  saved = to_text(Card { id: 1, root: workout([switching(reps("A", 1))]) })
  both = saved.replace(
    `"is_paired":false,"switches_sides":true`,
    `"is_paired":true,"switches_sides":true`,
  )
  expect json.try_decode<Card>(saved) is not none and json.try_decode<Card>(both) is none
}

// The samples were saved as these same bytes until sides could switch.
const saved_before_intervals: [u8] = embed "catalog_before_intervals.json"

test "a catalog that was saved before there were intervals opens, and takes as long as it did" {
  cards = json.decode<Catalog>(saved_before_intervals).cards
  expect cards.map(card => Timeline.of(card.root).seconds)
    == [31 * 60 + 52, 27 * 60 + 25, 47 * 60 + 17, 16 * 60]
  expect not to_text(Catalog { cards, next_id: 5 }).contains(`"switches_sides":true`)
}

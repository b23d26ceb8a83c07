// A small workout for the page tests, whose figures are easy to work out by hand.
import test_tabs { BrowserTab, css, open_tab }
import ./catalog { Catalog }
import ./helpers { circuit, workout }
import ./movements { named }
import ./outline { Block, Ladder }

// Warm-up, protected   Jumping jacks 40 s, then 10 s of rest
// Main, 2 rounds, +2   Goblet squat 8, Split squat 8 a side, with 10 s between and 60 s a round
// Plank, 3 sets        30 s each, trimmed first
//
// At 3 s a rep, that's 50 + (72 + 20 + 60) + (90 + 20 + 60) + (90 + 20) = 482 s.
pub fn small_workout() -> Block {
  main = circuit("Main", 2, [named("Goblet squat"), named("Split squat")])
  root = workout([
    Block { ..circuit("Warm-up", 1, [named("Jumping jacks")]), priority: :protected },
    Block { ..main, ladder: Ladder { reps: 2 }, round_rest: 60 },
    Block { ..named("Plank"), rounds: 3, priority: :low, fewest_rounds: 0 },
  ])

  Block { ..root, name: "Leg day", pace: 30, rest: 10 }
}

pub fn open_workout(root: Block) -> BrowserTab {
  var saved = Catalog { cards: [], next_id: 1 }
  _ = saved.add(root)
  tab = open_tab("/")
  tab.store(:local, "catalog", catalog.to_text(saved))
  tab.visit("/?card=1")
  tab
}

pub fn duration(tab: BrowserTab) -> Text { tab.texts(css(".overview .hub strong")).join(" ") }

pub fn block_names(tab: BrowserTab) -> List<Text> { tab.texts(css(".block .name")) }

pub fn row(name: Str) -> Text { css(".block .name", text: name) }

pub fn enter(tab: BrowserTab, field: Str, text: Str) {
  tab.type(field, text)
  tab.press("enter")
}

// What the page tests share: a small workout, ways to open the page, and steps on it.
import test_tabs { BrowserTab, css, open_blank_tab, open_tab }
import ./catalog { Catalog }
import ./helpers { circuit, workout }
import ./movements { named }
import ./outline { Block, Ladder }

// Its figures are easy to work out by hand.
//
// Warm-up, protected   Jumping jacks 40 s, then 10 s of rest
// Main, 2 rounds, +2   Goblet squat 8, Split squat 8 a side, with 10 s between and 60 s a round
// Plank, 3 sets        30 s each, trimmed first
//
// At 3 s a rep, that's 50 + (72 + 20 + 60) + (90 + 20 + 60) + (90 + 20) = 482 s.
pub fn small_workout() -> Block {
  main = circuit("Main", 2, [named("Goblet squat"), named("Split squat")])
  root = workout([
    Block { ..circuit("Warm-up", 1, [named("Jumping jacks")]), priority: :protected },
    Block { ..main, ladder: Ladder { reps: 2 }, round_rest: 60 },
    Block { ..named("Plank"), rounds: 3, priority: :low, fewest_rounds: 0 },
  ])

  Block { ..root, name: "Leg day", pace: 30, rest: 10 }
}

pub fn open_workout(root: Block) -> BrowserTab {
  var saved = Catalog { cards: [], next_id: 1 }
  _ = saved.add(root)
  tab = open_tab("/")
  tab.store(:local, "catalog", catalog.to_text(saved))
  tab.visit("/?card=1")
  tab
}

pub type Pointer = mouse | finger

// A touch screen has to be there before the page loads.
pub fn open_with(pointer: Pointer, address: Str) -> BrowserTab {
  tab = open_blank_tab()
  if pointer == :finger { tab.add_touch_screen() }
  tab.visit(address)
  tab
}

// Opens Kettlebell Ladders in a window that has margins, and room for all of a block's settings.
// Asking about those moves the test to Chromium, which alone has a layout and a history of typing.
pub fn open_ladders(pointer: Pointer = :mouse) -> BrowserTab {
  tab = open_with(pointer, "/?card=1")
  tab.resize(1600, 1400)
  expect tab.bounding_box(css("main")).x > 10.0
  tab
}

pub fn open_timer(root: Block) -> BrowserTab {
  tab = open_workout(root)
  tab.click("Start timer")
  tab
}

pub fn duration(tab: BrowserTab) -> Text { tab.texts(css(".overview .hub strong")).join(" ") }

pub fn block_names(tab: BrowserTab) -> List<Text> { tab.texts(css(".block .name")) }

pub fn row(name: Str) -> Text { css(".block .name", text: name) }

pub fn enter(tab: BrowserTab, field: Str, text: Str) {
  tab.type(field, text)
  tab.press("enter")
}

// The pointer stays where it went down, however the page moves under it.
pub fn press_at(tab: BrowserTab, pointer: Pointer, target: Str, x: F64, y: F64) {
  if pointer == :finger {
    tab.finger_down(target, x, y)
    tab.finger_up()
  } else {
    tab.point_at(target, x, y)
    tab.pointer_down()
    tab.pointer_up()
  }
}

pub fn choose_from_more(tab: BrowserTab, item: Str) {
  tab.click("More")
  tab.click(item)
}

pub fn shorten_to(tab: BrowserTab, minutes: Str) -> ignorable BrowserTab {
  tab.click("Shorten")
  tab.type("Minutes", minutes)
  tab
}

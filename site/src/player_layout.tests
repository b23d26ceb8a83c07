import test_tabs { BoundingBox, BrowserTab, css }
import ./cases { every_minute }
import ./helpers { circuit, on_clock, reps, workout }
import ./outline { Block, Exercise, Ladder }
import ./pages { open_timer }

with test_tabs

fn snatch(name: Str) -> Block {
  exercise = Exercise { amount: :reps(5), equipment: :kettlebell }
  Block { id: 0, name, kind: :exercise(exercise), sides: :paired }
}

fn is_inside(inner: BoundingBox, outer: BoundingBox) -> Bool {
  outer.x - 1.0 <= inner.x
    and outer.y - 1.0 <= inner.y
    and inner.x + inner.width <= outer.x + outer.width + 1.0
    and inner.y + inner.height <= outer.y + outer.height + 1.0
}

// The window shows all of these and of the buttons, and no button is over any of these.
fn expect_uncovered(tab: BrowserTab, words: Str, width: Int, height: Int) {
  window = BoundingBox { x: 0.0, y: 0.0, width: F64(width), height: F64(height) }
  buttons = tab.bounding_boxes(css(".player button"))
  expect buttons.size == 5 and buttons.all(button => is_inside(button, window))
  for box in tab.bounding_boxes(css(words)) {
    expect is_inside(box, window) and not buttons.any(button => button.overlaps(box))
  }
}

test "on a phone held sideways, the next set can be read beside a name of two lines" {
  set_time_limit(2m)
  exercise = snatch("Single-arm kettlebell snatch")
  tab = open_timer(workout([each(exercise, every_minute([exercise]))]))
  for (width, height) in [(844, 340), (667, 320)] {
    tab.resize(width, height)
    expect tab.is_visible("Next: Single-arm kettlebell snatch, 5 reps · Right · Kettlebell")
    expect_uncovered(tab, ".cue :is(h3, .amount, .next)", width, height)
    expect is_inside(tab.bounding_box(css(".next")), tab.bounding_box(css(".cue")))
  }
}

test "no button covers the timer's words, however long they are and in any window" {
  set_time_limit(4m)
  name = each("Row", "Wide-stance single-arm kettlebell snatch to overhead walking", "W".repeat(60))
  var block = snatch(name)
  for _ in 0..4 { block = circuit(name, 2, [block]) }
  tab = open_timer(workout([each(block, every_minute([block]))]))
  for (width, height) in [
    (667, 320), (932, 430), (667, 500), (1280, 720), (1920, 1080), (360, 640), (768, 1024),
  ] {
    tab.resize(width, height)
    expect_uncovered(
      tab,
      ".player :is(h2, .countdown, .to-go, .round-clock p, .round-sets, .cue)",
      width,
      height,
    )

    // Nothing spills from the cue, since what doesn't fit can be scrolled to.
    tab.scroll_by(css(".cue"), 0.0, 5000.0)
    (cue, next) = (tab.bounding_box(css(".cue")), tab.bounding_box(css(".next")))
    expect next.y + next.height <= cue.y + cue.height + 1.0
    expect not tab.overflows_horizontally(css(".player, .cue"))
  }
}

test "the board fits a phone and a wall, and a long round follows its sets" {
  set_time_limit(2m)
  (width, height, least_digits) = each((360, 740, 50.0), (740, 360, 50.0), (1920, 1080, 150.0))
  ladder = Block {
    ..reps("Single-arm kettlebell snatch", 1),
    rounds: 20,
    ladder: Ladder { reps: 1 },
  }

  tab = open_timer(workout([on_clock(900, circuit("Long", 10, [ladder]))]))
  tab.resize(width, height)
  for _ in 0..19 { tab.click("Next step") }
  for part in [".player", ".round-clock", ".round-sets ol"] {
    expect not tab.overflows_horizontally(css(part))
  }

  expect tab.texts(css(".round-sets [aria-current=true] b")) == ["20 reps"]
  list = tab.bounding_box(css(".round-sets"))
  current = tab.bounding_box(css(".round-sets [aria-current=true]"))
  expect list.y <= current.y and current.y + current.height <= list.y + list.height + 1.0
  expect list.y + list.height <= F64(height)
  expect tab.bounding_box(css(".round-clock strong")).height >= least_digits
  expect tab.bounding_box(css(".countdown")).height >= least_digits / 2.0
}

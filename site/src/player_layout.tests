import test_tabs { BoundingBox, BrowserTab, css }
import ./cases { every_minute }
import ./helpers { circuit, workout }
import ./outline { Block, Exercise }
import ./pages { open_workout }

with test_tabs

fn snatch(name: Str) -> Block {
  exercise = Exercise { amount: :reps(5), equipment: :kettlebell }
  Block { id: 0, name, kind: :exercise(exercise), sides: :paired }
}

fn open_timer(block: Block) -> BrowserTab {
  tab = open_workout(workout([block]))
  tab.click("Start timer")
  tab
}

fn is_inside(inner: BoundingBox, outer: BoundingBox) -> Bool {
  outer.x - 1.0 <= inner.x
    and outer.y - 1.0 <= inner.y
    and inner.x + inner.width <= outer.x + outer.width + 1.0
    and inner.y + inner.height <= outer.y + outer.height + 1.0
}

// The window shows all of these and of the buttons, and no button is over any of these.
fn expect_uncovered(tab: BrowserTab, words: Str, width: Int, height: Int) {
  window = BoundingBox { x: 0.0, y: 0.0, width: F64(width), height: F64(height) }
  buttons = tab.bounding_boxes(css(".player button"))
  expect buttons.size == 5 and buttons.all(button => is_inside(button, window))
  for box in tab.bounding_boxes(css(words)) {
    expect is_inside(box, window) and not buttons.any(button => button.overlaps(box))
  }
}

test "on a phone held sideways, the next set can be read beside a name of two lines" {
  set_time_limit(2m)
  exercise = snatch("Single-arm kettlebell snatch")
  tab = open_timer(each(exercise, every_minute([exercise])))
  for (width, height) in [(844, 340), (667, 320)] {
    tab.resize(width, height)
    expect tab.is_visible("Next: Single-arm kettlebell snatch, 5 reps · Right · Kettlebell")
    expect_uncovered(tab, ".cue :is(h3, .amount, .next)", width, height)
    expect is_inside(tab.bounding_box(css(".next")), tab.bounding_box(css(".cue")))
  }
}

test "no button covers the timer's words, however long they are and in any window" {
  set_time_limit(4m)
  name = each("Row", "Wide-stance single-arm kettlebell snatch to overhead walking", "W".repeat(60))
  var block = snatch(name)
  for _ in 0..4 { block = circuit(name, 2, [block]) }
  tab = open_timer(each(block, every_minute([block])))
  for (width, height) in [
    (667, 320), (932, 430), (667, 500), (1280, 720), (1920, 1080), (360, 640), (768, 1024),
  ] {
    tab.resize(width, height)
    expect_uncovered(
      tab,
      ".player :is(h2, .countdown, .to-go, .round-clock p, .round-sets, .cue)",
      width,
      height,
    )

    // Nothing spills from the cue, since what doesn't fit can be scrolled to.
    tab.scroll_by(css(".cue"), 0.0, 5000.0)
    (cue, next) = (tab.bounding_box(css(".cue")), tab.bounding_box(css(".next")))
    expect next.y + next.height <= cue.y + cue.height + 1.0
    expect not tab.overflows_horizontally(css(".player, .cue"))
  }
}

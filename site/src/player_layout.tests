import test_tabs { BoundingBox, BrowserTab, css }
import ./cases { every_minute }
import ./helpers { workout }
import ./outline { Block, Exercise }
import ./pages { open_workout }

with test_tabs

fn snatch(name: Str) -> Block {
  exercise = Exercise { amount: :reps(5), equipment: :kettlebell }
  Block { id: 0, name, kind: :exercise(exercise), is_paired: true }
}

fn open_timer(block: Block) -> BrowserTab {
  tab = open_workout(workout([block]))
  tab.click("Start timer")
  tab
}

fn is_inside(inner: BoundingBox, outer: BoundingBox) -> Bool {
  outer.x - 1.0 <= inner.x
    and outer.y - 1.0 <= inner.y
    and inner.x + inner.width <= outer.x + outer.width + 1.0
    and inner.y + inner.height <= outer.y + outer.height + 1.0
}

// The window shows all of these and of the buttons, and no button is over any of these.
fn expect_uncovered(tab: BrowserTab, words: Str, width: Int, height: Int) {
  window = BoundingBox { x: 0.0, y: 0.0, width: F64(width), height: F64(height) }
  buttons = tab.bounding_boxes(css(".player button"))
  expect buttons.size == 5 and buttons.all(button => is_inside(button, window))
  for box in tab.bounding_boxes(css(words)) {
    expect is_inside(box, window) and not buttons.any(button => button.overlaps(box))
  }
}

test "on a phone held sideways, the next set can be read beside a name of two lines" {
  set_time_limit(2m)
  exercise = snatch("Single-arm kettlebell snatch")
  tab = open_timer(each(exercise, every_minute([exercise])))
  for (width, height) in [(844, 340), (667, 320)] {
    tab.resize(width, height)
    expect tab.is_visible("Next: Single-arm kettlebell snatch, 5 reps · Right · Kettlebell")
    expect_uncovered(tab, ".cue :is(h3, .amount, .next)", width, height)
    expect is_inside(tab.bounding_box(css(".next")), tab.bounding_box(css(".cue")))
  }
}

import test_tabs { BrowserTab, css, open_tab, role }
import ./helpers { circuit, on_clock, reps, rotation, switching, workout }
import ./outline { Block, Ladder }
import ./pages { block_names, duration, open_with, open_workout, row, small_workout }

with test_tabs

test "the outline sums up each block, and the top-level times make the whole" {
  tab = open_workout(small_workout())
  expect tab.texts(css(".block .tags"))
    == ["", "40 s", "2 rounds · +2 reps", "8–10 reps", "8–10 reps · each side", "3 × 30 s"]
  expect tab.texts(css(".block .time")) == ["0:50", "0:50", "5:22", "1:14", "4:08", "1:50"]
}

test "an exercise from the library goes after the selected one, and inherits its ladder" {
  tab = open_workout(small_workout())
  tab.click(row("Goblet squat"))
  expect tab.attribute("Add an exercise", "placeholder") == "Add an exercise to Main…"
  tab.type("Add an exercise", "push")
  tab.press("enter")
  expect block_names(tab)[3..6] == ["Goblet squat", "Push-up", "Split squat"]

  // That adds 10 and 12 reps at 3 s, and two rests of 10 s.
  expect duration(tab) == "9:28"
  expect tab.value("Add an exercise") == ""
  tab.reload()
  expect duration(tab) == "9:28"
}

test "a workout is built from nothing, with a block and an exercise of the coach's own" {
  tab = open_workout(workout([]))
  tab.click("Add block")
  tab.click(role(:menuitem, "Ladder"))
  expect tab.texts(css(".block .tags")) == ["empty"]
  tab.type("Add an exercise", "  Bear crawl ")
  tab.press("enter")
  expect block_names(tab) == ["Ladder", "Bear crawl"]

  // That's 10 + 12 + 14 + 16 reps at 3 s, and three rests of 45 s.
  expect duration(tab) == "4:51"
}

test "a block is dragged into another, and that can be undone and redone" {
  tab = open_workout(small_workout())
  expect tab.is_disabled("Undo")
  tab.drag(row("Plank"), row("Main"))

  // Main now has the planks in each round, and ends the workout: 50 + (212 + 60) + 230 s.
  expect duration(tab) == "9:12"
  tab.click("Undo")
  expect duration(tab) == "8:02" and tab.is_disabled("Undo")
  tab.press("ctrl+shift+z")
  expect duration(tab) == "9:12" and tab.is_disabled("Redo")
}

test "two tabs share their edits, and Undo in one can't erase the other's" {
  set_time_limit(2m)
  first = open_workout(small_workout())
  second = open_tab("/?card=1")
  first.type("Add an exercise", "wall sit")
  first.press("enter")
  expect first.is_enabled("Undo")
  second.type("Add an exercise", "burpee")
  second.press("enter")
  expect block_names(first)[6..] == ["Wall sit", "Burpee"]
  expect first.is_disabled("Undo")

  first.type("Add an exercise", "dip")
  first.press("enter")
  first.click("Undo")
  expect first.is_disabled("Undo") and block_names(second)[6..] == ["Wall sit", "Burpee"]
}

test "an Every minute block has ten rounds on the clock, and doesn't inherit a rest" {
  tab = open_workout(Block { ..workout([]), rest: 45 })
  tab.click("Add block")
  tab.click(role(:menuitem, "Every minute"))
  expect tab.texts(css(".block .tags")) == ["empty · every 1:00"]
  expect tab.value("Rest after a set") == "0"
  tab.type("Add an exercise", "Bear crawl")
  tab.press("enter")
  expect tab.texts(css(".block .tags")) == ["10 rounds · every 1:00", "10 reps"]
  expect duration(tab) == "9:30" and tab.value("Start a set every") == ""
}

// Each row's tags are inside it, clear of its time, and no wider than the room that they have.
fn expect_tags_in_full(tab: BrowserTab) {
  expect not tab.overflows_horizontally(css(".blocks, .block, .block .tags"))
  rows = tab.bounding_boxes(role(:treeitem))
  times = tab.bounding_boxes(css(".block .time"))
  all_tags = tab.bounding_boxes(css(".block .tags"))
  expect all_tags.size == rows.size
  for at, tags in all_tags {
    expect rows[at].y <= tags.y and tags.y + tags.height <= rows[at].y + rows[at].height
    expect tags.x + tags.width <= times[at].x
    if at > 0 { expect not rows[at].overlaps(rows[at - 1]) }
  }
}

// It runs over, and has every tag that a block can.
fn wordy(name: Str, children: [Block]) -> Block {
  Block {
    ..on_clock(5, rotation(name, 2, children)),
    ladder: Ladder { reps: -60, seconds: 60, is_pyramid: true },
    sides: :switching,
    priority: :protected,
  }
}

test "no tag is cut off, however deep its block is and however long its name" {
  set_time_limit(2m)
  var block = reps("Burpee", 200)
  for _ in 0..5 { block = wordy("W".repeat(60), [block]) }
  tab = open_workout(workout([block]))
  for width in [320, 390, 740, 1130] {
    tab.resize(width, 800)
    expect_tags_in_full(tab)

    // The deepest block's tags take several lines, which all count toward its height.
    expect tab.bounding_boxes(css(".block .tags"))[4].height > 30.0
  }

  tab.set_printing(true)
  expect_tags_in_full(tab)
}

test "rows that have grown can be dragged, and a long outline of them scrolls to its end" {
  set_time_limit(2m)
  blocks = List.filled_by(60, at => wordy("Block {at}", [reps("Move {at}", 5)]))
  tab = open_workout(workout(blocks))
  tab.resize(390, 1600)

  // The middle of a row takes a block in, and its top, where the name is, puts one before it.
  tab.drag(row("Move 0"), css(".block", text: tab.texts(css(".block"))[6]))
  tab.drag(row("Move 1"), row("Block 3"))
  expect block_names(tab)[..8]
    == ["Block 0", "Block 1", "Block 2", "Move 2", "Move 1", "Block 3", "Move 3", "Move 0"]

  tab.press_in(css(".blocks"), "end")
  (tree, last) = (tab.bounding_box(css(".blocks")), tab.bounding_box(row("Move 59")))
  expect tree.y <= last.y and last.y + last.height <= tree.y + tree.height
  expect_tags_in_full(tab)
}

test "a row is still tall enough for a finger" {
  tab = open_with(:finger, "/?card=1")
  expect tab.bounding_boxes(role(:treeitem)).all(box => box.height >= 40.0)
}

test "on a phone, a block that runs over and switches sides shows all of its tags" {
  burpees = on_clock(60, circuit("Death by burpees", 6, [reps("Burpee", 20)]))
  tab = open_workout(workout([Block { ..switching(burpees), ladder: Ladder { reps: 2 } }]))
  tab.resize(390, 800)
  expect tab.texts(css(".block:has(.badge) .tags"))
    == ["6 rounds · every 1:00 · +2 reps · switching sides"]
  expect_tags_in_full(tab)
}

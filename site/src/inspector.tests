import test_tabs { css, open_tab }
import ./cases
import ./helpers { pair, reps, workout }
import ./outline { Block }
import ./pages { block_names, duration, enter, open_workout, row, shorten_to, small_workout }

with test_tabs

test "rounds, ladders and round rests change the duration" {
  tab = open_workout(small_workout())
  tab.click(row("Main"))

  // A third round has three sets of 12 reps, two rests of 10 s and one of 60 s.
  enter(tab, "Rounds", "3")
  expect duration(tab) == "11:10"
  tab.click("Turn back halfway, as a pyramid")
  expect duration(tab) == "10:34"
  enter(tab, "Reps to add each time", "-2")
  expect duration(tab) == "9:58"
  enter(tab, "Rest after a round", "5")
  expect duration(tab) == "7:28"
}

test "a block alternates its exercises, or does them on each side" {
  tab = open_workout(small_workout())
  tab.click(row("Main"))
  tab.click("Alternate what's inside, one each round")
  expect tab.texts(css(".block .tags"))[3..5] == ["8 reps", "10 reps · each side"]
  tab.click("Left, then right")
  expect tab.texts(css(".sides")) == ["Left 0:54, right 0:54"]
  expect duration(tab) == "6:48"
}

test "an alternating block says that it's trimmed by whole cycles, and keeps what's typed" {
  tab = open_workout(small_workout())
  tab.click(row("Main"))
  expect not tab.has_text(css(".inspector"), "whole cycles")
  tab.click("Alternate what's inside, one each round")
  enter(tab, "Rounds", "6")
  enter(tab, "Keep at least", "3")
  expect tab.is_visible("Trimmed by whole cycles of 2 rounds.")
  expect tab.value("Keep at least") == "3"
}

test "pace and rest show where they come from, and a blank field inherits again" {
  tab = open_workout(small_workout())
  tab.click(row("Main"))
  enter(tab, "Time for a rep", "1.5")
  expect duration(tab) == "6:41"

  tab.click(row("Goblet squat"))
  expect tab.attribute("Time for a rep", "placeholder") == "1.5" and tab.is_visible("From Main")
  expect tab.attribute("Rest after a set", "placeholder") == "10" and tab.is_visible("From Leg day")
  enter(tab, "Rest after a set", "0")
  expect duration(tab) == "6:21" and not tab.is_visible("From Leg day")
  enter(tab, "Rest after a set", "")
  expect duration(tab) == "6:41"
}

test "an exercise's amount, muscles and equipment can be changed" {
  tab = open_workout(small_workout())
  tab.click(row("Goblet squat"))
  tab.click("Climbs with ladders")
  enter(tab, "Reps", "5")
  expect duration(tab) == "7:38"
  tab.click("Timed, not counted")
  enter(tab, "Seconds", "45")
  expect duration(tab) == "8:38"

  tab.click(css(".inspector button", text: "Quads"))
  tab.click(css(".inspector button", text: "Back"))
  expect tab.texts(css(".muscles li"))[..3]
    == ["Glutes 6 sets, 36 reps 3:18", "Quads 4 sets, 36 reps 1:48", "Back 2 sets 1:30"]
  tab.type(css(".inspector select[aria-label=Equipment]"), "Dumbbells")
  expect tab.is_visible("0 changes")
}

test "entries that make no sense change nothing" {
  tab = open_workout(small_workout())
  tab.click(row("Main"))
  for (field, text) in [
    ("Rounds", "31"), ("Rounds", "-1"), ("Rounds", ""), ("Rounds", "2.5"), ("Time for a rep", "0"),
    ("Time for a rep", "fast"), ("Rest after a set", "-5"), ("Name", "  "),
  ] {
    enter(tab, field, text)
    expect duration(tab) == "8:02" and tab.is_disabled("Undo")
  }

  expect tab.value("Name") == "Main"
}

test "an edit that would unroll too far is refused, with the reason" {
  tab = open_workout(small_workout())
  tab.click(row("Split squat"))
  enter(tab, "Sets", "30")
  tab.click(row("Main"))
  enter(tab, "Rounds", "30")
  expect tab.is_visible("That could unroll into more than 1,000 sets.")
  expect tab.value("Rounds") == "2"
}

test "an entry that's left for another block goes to the block that it was typed for" {
  tab = open_workout(small_workout())
  tab.click(row("Main"))
  tab.type("Name", "Legs")
  tab.click(row("Plank"))
  expect block_names(tab)[2] == "Legs" and tab.value("Name") == "Plank"
}

test "what's inside a protected block has no priority to set" {
  set_time_limit(2m)
  tab = open_workout(small_workout())
  tab.click(row("Jumping jacks"))
  expect tab.is_visible("It stays whole, because Warm-up is protected.")
  tab.click(row("Goblet squat"))
  tab.type("Priority", "Protected")
  tab.click(row("Main"))
  expect tab.is_visible("It holds a protected block, so it keeps its rounds.")
}

test "a timed exercise climbs by seconds, and shortening keeps as many sets as it's told to" {
  tab = open_workout(small_workout())
  tab.click(row("Plank"))
  enter(tab, "Seconds to add", "10")
  expect tab.texts(css(".legend")) == ["Plank unrolls to 30, 40, 50 s."]
  enter(tab, "Keep at least", "2")
  expect duration(tab) == "8:32"
  shorten_to(tab, "1")

  // That's the warm-up, a round of Main with its rest, and two planks: 50 + 152 + 80 s.
  expect tab.is_visible("Trimmed as far as you allow, it still takes 4:42.")
}

test "Back asks before it drops an entry that's still being typed" {
  tab = open_tab("/")
  tab.click("Heavy Supersets")
  tab.type("Name", "Tuesday")
  tab.back()
  expect tab.browser_messages() == ["Leave without saving what you've typed?"]

  // Once it's saved, there's nothing to ask.
  tab.press("enter")
  tab.back()
  expect tab.texts(css(".workout-card h2"))[2] == "Tuesday" and tab.browser_messages().size == 1
}

test "a reload asks first if any setting is still being typed, and never otherwise" {
  set_time_limit(2m)
  tab = open_workout(small_workout())
  for field in [
    "Name", "Sets", "Seconds", "Reps to add each time", "Seconds to add", "Time for a rep",
    "Rest after a set", "Keep at least", "Start a set every",
  ] {
    asked = tab.browser_messages().size
    tab.click(row("Plank"))
    tab.type(field, "7")
    tab.reload()
    expect tab.browser_messages().size == asked + 1
  }

  asked = tab.browser_messages().size
  tab.click(row("Plank"))
  tab.click("Left, then right")
  tab.reload()
  tab.type("Name", "Tuesday")
  tab.click("Catalog")
  expect tab.texts(css(".workout-card h2")) == ["Tuesday"] and tab.browser_messages().size == asked
}

test "an interval that isn't 5 to 900 whole seconds is refused with a message" {
  set_time_limit(2m)
  tab = open_workout(cases.swings_then_plank())
  tab.click(row("Every minute"))
  for (text, reason) in [
    ("4", "greater than or equal to 5"),
    ("901", "less than or equal to 900"),
    ("7.5", "nearest valid values are 7 and 8"),
    ("e", "enter a number"),
  ] {
    enter(tab, "Start a round every", text)
    expect tab.has_text(css("body"), reason)
    tab.press("tab")
    expect duration(tab) == "11:00" and tab.is_disabled("Undo")
    expect tab.value("Start a round every") == "60"
  }
}

test "clearing an interval can be undone, and a reload keeps that" {
  tab = open_workout(cases.swings_then_plank())
  tab.click(row("Every minute"))
  enter(tab, "Start a round every", "")
  expect duration(tab) == "6:00"
  tab.click("Undo")
  expect duration(tab) == "11:00"
  tab.reload()
  expect duration(tab) == "11:00" and tab.texts(css(".block .tags"))[0] == "10 rounds · every 1:00"
}

test "an exercise has an interval of its own, and the whole workout has none" {
  tab = open_workout(workout([Block { ..reps("Snatch", 5), rounds: 3 }]))
  expect not tab.has_text(css(".inspector"), "every")
  tab.click(row("Snatch"))
  for (interval, time) in [("5", "0:45"), ("900", "30:15"), ("60", "2:15")] {
    enter(tab, "Start a set every", interval)
    expect duration(tab) == time
  }

  tab.click("Duplicate block")
  expect tab.texts(css(".block .tags")) == ["3 × 5 reps · every 1:00", "3 × 5 reps · every 1:00"]
}

test "either switch for sides turns the other off, in one step that can be undone" {
  set_time_limit(2m)
  tab = open_workout(workout([Block { ..cases.side_plank(), sides: :together }]))
  expect not tab.has_text(css(".inspector"), "Switch sides")
  tab.click(row("Side plank"))
  tab.click("Switch sides each set")
  expect duration(tab) == "2:30" and tab.texts(css(".sides")) == ["Left 1:00, right 1:00"]
  tab.click("Left, then right")
  expect not tab.is_checked("Switch sides each set")
  expect duration(tab) == "5:10" and tab.texts(css(".overview .hub small")) == ["8 sets"]
  tab.click("Undo")
  expect duration(tab) == "2:30" and tab.is_checked("Switch sides each set")
  tab.reload()
  expect duration(tab) == "2:30"
    and tab.texts(css(".block .tags")) == ["4 × 30 s · switching sides"]

  tab.click(row("Side plank"))
  for label in ["Left, then right", "Switch sides each set"] { tab.click(label) }
  expect duration(tab) == "2:30" and not tab.is_checked("Left, then right")
  tab.click("Switch sides each set")
  expect tab.texts(css(".block .tags")) == ["4 × 30 s"] and tab.count(css(".sides")) == 0
}

test "an odd number of rounds stays as it's typed, and the page says how many are done" {
  set_time_limit(2m)
  tab = open_workout(workout([cases.presses()]))
  tab.click(row("Presses"))
  expect not tab.has_text(css(".inspector"), "both sides")
  enter(tab, "Rounds", "5")
  expect tab.is_visible("It's done as 6 rounds, not 5, so that both sides do the same work.")
  expect tab.is_visible("Trimmed two at a time, a left and a right.")
  expect tab.value("Rounds") == "5" and duration(tab) == "3:28"
  expect tab.texts(css(".block .tags")) == ["6 rounds · +2 reps · switching sides", "4–8 reps"]
  tab.click(row("Press"))
  expect tab.texts(css(".legend")) == ["Press unrolls to 4, 4, 6, 6, 8, 8 reps."]

  tab.click(row("Presses"))
  tab.click("Switch sides each round")
  expect tab.texts(css(".block .tags")) == ["5 rounds · +2 reps", "4–12 reps"]
}

test "inside a pair, the switch says that it has no effect" {
  tab = open_workout(workout([pair([Block { ..cases.side_plank(), rounds: 3 }])]))
  tab.click(row("Side plank"))
  expect tab.is_visible("It has no effect here, because Pair sets the side.")
  expect not tab.has_text(css(".inspector"), "two at a time")
  expect tab.texts(css(".block .tags"))[1] == "3 × 30 s · switching sides"
  expect tab.texts(css(".legend")) == ["Side plank unrolls to 30, 30, 30 s."]
}

test "the rest after both sides becomes the rest after a round when the sides switch" {
  tab = open_workout(workout([Block { ..reps("Snatch", 5), rounds: 2, sides: :paired, rest: 10 }]))
  tab.click(row("Snatch"))
  expect duration(tab) == "1:30"
  enter(tab, "Rest after both sides", "45")
  expect duration(tab) == "2:05"
  tab.click("Switch sides each set")
  expect duration(tab) == "1:15" and tab.value("Rest after a round") == "45"
  expect not tab.is_visible("Rest after both sides")
}

test "each number field's arrows stop at the limits of its setting" {
  tab = open_workout(small_workout())
  for (block, field, least, most) in [
    ("Main", "Rounds", "0", "30"),
    ("Main", "Rest after a round", "0", "900"),
    ("Main", "Start a round every", "5", "900"),
    ("Main", "Reps to add each time", "-60", "60"),
    ("Main", "Seconds to add", "-60", "60"),
    ("Main", "Keep at least", "0", "30"),
    ("Goblet squat", "Reps", "1", "200"),
    ("Plank", "Seconds", "1", "3600"),
  ] {
    tab.click(row(block))
    expect tab.attribute(field, "min") == least and tab.attribute(field, "max") == most
  }
}

import test_tabs { BrowserTab, css, open_tab }
import ./cases
import ./helpers { circuit, hold, on_clock, pair, rotation, single_turns, switching, workout }
import ./outline { Block, Ladder }
import ./pages { choose_from_more, duration, open_workout, row, shorten_to, small_workout }

with test_tabs

fn ask_for(minutes: Str) -> BrowserTab { shorten_to(open_workout(small_workout()), minutes) }

fn preview(tab: BrowserTab) -> List<Text> {
  tab.texts(css(".shorten .hub strong")) + tab.texts(css(".verdict"))
}

fn losses(tab: BrowserTab) -> List<Text> { tab.texts(css(".shorten .lost")) }

test "the README's example works as it's shown" {
  tab = open_tab("/")
  tab.click("Kettlebell Ladders")
  expect duration(tab) == "31:52"
  times = tab.texts(css(".block .time"))
  expect [times[0], times[4], times[13]] == ["5:30", "21:22", "5:00"]
  tab.click("Shorten")
  expect tab.value("Minutes") == "20" and preview(tab) == ["19:24", "keeps 3 of 4", "left out"]
  expect tab.is_visible("Protected work stays: 4:20")
  expect tab.texts(css(".shorten .sides")) == ["Left 2:39, right 2:39"]
  expect losses(tab) == ["No longer done: Jump rope, Plank"]
  tab.click("Add to catalog")
  expect tab.texts(css(".workout-card h2"))[..2]
    == ["Kettlebell Ladders", "Kettlebell Ladders in 20"]
  expect tab.texts(css(".workout-card .hub strong"))[..2] == ["31:52", "19:24"]
  expect tab.texts(css(".source")) == ["Shortened from Kettlebell Ladders, 31:52"]
}

test "the preview follows the length, and trims the lowest priority first" {
  tab = ask_for("8")
  expect preview(tab) == ["7:22", "keeps 2 of 2", "keeps 2 of 3"]
  tab.type("Session length", "6")
  expect tab.value("Minutes") == "6"
  expect preview(tab) == ["5:12", "keeps 2 of 2", "left out"]
  expect tab.count(css(".pips .gone")) == 3

  // Losing a round of Main frees enough time for a plank to come back.
  tab.type("Minutes", "4")
  expect preview(tab) == ["3:52", "keeps 1 of 2", "keeps 1 of 3"]
  expect tab.is_visible("Protected work stays: 0:40")
  expect tab.texts(css(".shorten .sides")) == ["Left 0:24, right 0:24"]
}

test "a priority can be changed from the dialog" {
  tab = ask_for("6")
  tab.type("Priority of Plank", "Trim last")
  expect preview(tab) == ["5:12", "keeps 1 of 2", "keeps 3 of 3"]
}

test "the short version becomes a second card, and the first is unchanged" {
  tab = ask_for("6")
  tab.click("Add to catalog")
  tab.reload()
  expect tab.texts(css(".workout-card h2")) == ["Leg day", "Leg day in 6"]
  expect tab.texts(css(".workout-card .hub strong")) == ["8:02", "5:12"]
  expect tab.texts(css(".source")) == ["Shortened from Leg day, 8:02"]
  expect tab.texts(css(".workout-card:nth-child(2) .count")) == ["× 1", "× 2", "left out"]
  tab.click("Leg day in 6")
  expect duration(tab) == "5:12" and tab.texts(css(".sequence .step"))[0] == "Jumping jacks"
}

test "the new card can be given a title, and goes beside its original" {
  tab = open_tab("/?card=1")
  tab.click("Shorten")
  tab.type("Title of the new card", " Lunch break ")
  tab.press("enter")
  expect tab.texts(css(".workout-card h2"))[..3]
    == ["Kettlebell Ladders", "Lunch break", "Hotel Room Pyramid"]
}

test "a session that's too short is refused, with the shortest that works" {
  tab = ask_for("2")
  expect tab.is_visible("Trimmed as far as you allow, it still takes 2:22.")
  expect tab.is_disabled("Add to catalog")
  tab.click("Try 3 minutes")
  expect preview(tab) == ["2:22", "keeps 1 of 2", "left out"]
}

test "a refusal doesn't overlook a short block that was trimmed first" {
  finisher = Block { ..hold("Finisher", 90), priority: :low, fewest_rounds: 0 }
  tab = shorten_to(
    open_workout(workout([Block { ..hold("Run", 600), fewest_rounds: 0 }, finisher])),
    "1",
  )
  expect tab.is_visible("Trimmed as far as you allow, it still takes 1:30.")
  tab.click("Try 2 minutes")
  expect preview(tab) == ["1:30", "left out", "keeps 1 of 1"]
}

test "no card is made for a length that already fits or isn't a number" {
  tab = ask_for("9")
  expect tab.is_visible("It takes 8:02, so it fits as it is.") and tab.is_disabled("Add to catalog")
  for text in ["", "0", "soon", "99999999999999999999"] {
    tab.type("Minutes", text)
    expect tab.is_visible("Enter a whole number of minutes.") and tab.is_disabled("Add to catalog")
  }

  tab.click("Cancel")
  tab.click("Catalog")
  expect tab.count(css(".workout-card")) == 1
}

test "a workout with no rounds to spare says how to allow some" {
  tab = open_workout(workout([hold("Run", 600)]))
  tab.click("Shorten")
  expect tab.has_text(css(".hint"), "No block has rounds to spare.")
  expect tab.is_disabled("Add to catalog")
}

test "the largest workout is shortened" {
  set_time_limit(2m)

  // It has 120 blocks, is 6 deep, and unrolls into 920 sets of 10 s.
  var nest =
    circuit("Inner", 1, List.filled(115, Block { ..hold("Hold", 10), rounds: 8, fewest_rounds: 0 }))
  for _ in 0..4 { nest = circuit("Outer", 1, [nest]) }
  tab = open_workout(workout([nest]))
  expect duration(tab) == "2:33:20"
  shorten_to(tab, "20")
  expect tab.texts(css(".shorten .hub strong")) == ["20:00"]
}

test "what's inside a block that's left out is shown as left out" {
  burpees = Block { ..hold("Burpees", 60), rounds: 3 }
  finisher = Block { ..circuit("Finisher", 1, [burpees]), fewest_rounds: 0 }
  tab = shorten_to(open_workout(workout([hold("Run", 600), finisher])), "10")
  expect preview(tab) == ["10:00", "left out", "left out"]
}

test "an exercise whose turn no longer comes is shown as left out" {
  rows = Block { ..hold("Rows", 60), rounds: 3, priority: :high }
  turns = Block { ..single_turns("Turns", 2, [hold("Dips", 60), rows]), priority: :low }
  tab = shorten_to(open_workout(workout([hold("Run", 60), turns])), "2")
  expect preview(tab) == ["2:00", "keeps 1 of 2", "left out"]
}

test "a block that has lost all of its exercises is shown as left out, on its card too" {
  finisher = circuit("Finisher", 4, [Block { ..hold("Burpees", 60), fewest_rounds: 0 }])
  tab = shorten_to(open_workout(workout([hold("Run", 120), finisher])), "2")
  expect preview(tab) == ["2:00", "left out", "left out"]
  tab.click("Add to catalog")
  expect tab.texts(css(".workout-card:nth-child(2) .count")) == ["× 1", "left out"]
}

test "where blocks alternate, a refusal doesn't say that nothing shorter is allowed" {
  // One round of Climb, with both turns and no run, takes 1:00. The search doesn't come to that.
  turns =
    single_turns("Turns", 2, [Block { ..hold("Run", 600), fewest_rounds: 0 }, hold("Plank", 60)])
  climb = Block { ..circuit("Climb", 2, [turns]), ladder: Ladder { seconds: 60 } }
  tab = shorten_to(open_workout(workout([climb])), "1")
  expect tab.texts(css(".notice p")) == ["The shortest version that was found takes 2:00."]
}

fn lunges() -> Block {
  workout([
    Block { ..hold("Warm-up", 180), priority: :protected },
    rotation("Lunges", 6, [hold("Left lunge", 60), hold("Right lunge", 60)]),
  ])
}

test "alternating lunges are trimmed a left and a right at a time" {
  tab = shorten_to(open_workout(lunges()), "7")
  expect preview(tab) == ["7:00", "keeps 4 of 6"] and losses(tab) == []
  tab.type("Minutes", "6")
  expect preview(tab) == ["5:00", "keeps 2 of 6"] and losses(tab) == []
  tab.click("Add to catalog")
  tab.click("Workout in 6")
  expect tab.texts(css(".sequence .step")) == ["Warm-up", "Left lunge", "Right lunge"]
}

test "Twenty On, Ten Off keeps a Floor wave for each wave of Legs" {
  tab = shorten_to(open_tab("/?card=4"), "7")
  expect tab.texts(css(".notice p")) == ["The shortest version that was found takes 7:10."]
  tab.click("Try 8 minutes")
  expect preview(tab) == ["7:10", "keeps 2 of 4", "left out"]
  expect losses(tab) == ["No longer done: Hamstring stretch, Child's pose"]
  tab.type("Minutes", "15")
  expect preview(tab) == ["10:20", "keeps 2 of 4", "keeps 1 of 1"] and losses(tab) == []
}

test "Hotel Room Pyramid keeps all three of its core exercises, or none" {
  tab = shorten_to(open_tab("/?card=2"), "27")
  expect preview(tab) == ["24:30", "keeps 7 of 7", "keeps 3 of 6", "keeps 1 of 1"]
  tab.type("Minutes", "23")
  expect preview(tab) == ["21:35", "keeps 7 of 7", "left out", "keeps 1 of 1"]
  expect losses(tab) == ["No longer done: Hollow hold, Side plank, Dead bug"]
}

test "turns that come from an outer block's rounds aren't evened out" {
  tab = shorten_to(open_tab("/?card=1"), "20")
  expect preview(tab) == ["19:24", "keeps 3 of 4", "left out"]
}

test "only an alternating block's row says that it's trimmed by whole cycles" {
  tab = shorten_to(open_tab("/?card=2"), "27")
  expect tab.texts(css(".cuts li:nth-child(2) b, .cuts li:nth-child(2) .cycles"))
    == ["Core", "Trimmed by whole cycles of 3 rounds."]
  expect tab.count(css(".cycles")) == 1
}

test "an exercise that loses its only turn is no longer done, if there's a shorter version" {
  turns = rotation("Push or pull", 1, [hold("Push-up", 60), hold("Pull-up", 60)])
  tab = shorten_to(open_workout(workout([circuit("Main", 4, [hold("Squat", 60), turns])])), "6")
  expect preview(tab) == ["6:00", "keeps 3 of 4"] and losses(tab) == []
  tab.type("Minutes", "2")
  expect preview(tab) == ["2:00", "keeps 1 of 4"] and losses(tab) == ["No longer done: Pull-up"]
  for refused_or_needless in ["1", "8", ""] {
    tab.type("Minutes", refused_or_needless)
    expect losses(tab) == []
  }
}

test "an exercise that goes with its block is no longer done, unless it's done elsewhere" {
  finisher =
    circuit("Finisher", 2, [Block { ..hold("Plank", 60), priority: :high }, hold("Row", 60)])
  root = workout([
    Block { ..hold("Row", 60), rounds: 4 },
    Block { ..finisher, priority: :low, fewest_rounds: 0 },
  ])

  tab = shorten_to(open_workout(root), "4")
  expect preview(tab) == ["4:00", "keeps 4 of 4", "left out"]
  expect losses(tab) == ["No longer done: Plank"]
}

test "the slider stays under the pointer when exercises come to be named" {
  tab = shorten_to(open_tab("/?card=2"), "27")
  before = tab.bounding_box("Session length")
  tab.type("Session length", "23")
  expect losses(tab).size == 1 and tab.bounding_box("Session length") == before
}

test "an alternation on the clock loses whole cycles, and its new card keeps the interval" {
  tab = shorten_to(open_workout(cases.three_in_turn()), "12")
  expect preview(tab) == ["11:40", "keeps 9 of 12"]
  tab.type("Minutes", "11")
  expect preview(tab) == ["8:40", "keeps 6 of 12"]
  tab.click("Add to catalog")
  expect tab.texts(css(".workout-card:nth-child(2) .interval")) == ["every 1:00"]
  tab.click("Workout in 11")
  expect duration(tab) == "8:40"
  expect tab.texts(css(".block .tags"))[1] == "6 rounds · every 1:00 · alternating"
}

test "sets whose time a wait would fill aren't trimmed, even if they're to go first" {
  curl = Block { ..hold("Curl", 20), rounds: 3, priority: :low, fewest_rounds: 0 }
  main = on_clock(120, circuit("Main", 6, [hold("Squat", 30), curl]))
  tab = shorten_to(open_workout(workout([main, hold("Stretch", 60)])), "11")
  expect preview(tab) == ["11:00", "keeps 5 of 6", "keeps 3 of 3"] and losses(tab) == []
  expect tab.is_visible("was 13:00")
}

test "a block that switches sides keeps them equal, and its new card keeps the setting" {
  tab = shorten_to(open_workout(cases.snatches_then_plank()), "8")
  expect preview(tab) == ["7:00", "keeps 6 of 10"]
  expect tab.texts(css(".shorten .sides")) == ["Left 0:45, right 0:45"]
  expect tab.texts(css(".cycles")) == ["Trimmed two at a time, a left and a right."]
  tab.type("Minutes", "7")
  expect preview(tab) == ["7:00", "keeps 6 of 10"]
  tab.click("Add to catalog")
  expect tab.texts(css(".workout-card:nth-child(2) .switching")) == ["switching sides"]
  tab.click("Workout in 7")
  expect duration(tab) == "7:00"
  expect tab.texts(css(".block .tags"))[0] == "6 rounds · every 1:00 · switching sides"
}

test "an odd number of rounds that switch sides is counted as it's done" {
  tab = shorten_to(open_workout(workout([Block { ..cases.clean_and_carry(), rounds: 7 }])), "3")
  expect preview(tab) == ["keeps 8 of 8"]
  tab.type("Minutes", "2")
  expect preview(tab) == ["1:30", "keeps 4 of 8"]
  expect tab.texts(css(".cycles")) == ["Trimmed by whole cycles of 4 rounds."]
}

fn tuesday() -> Block {
  root = workout([
    Block { ..hold("Warm-up", 180), priority: :protected },
    switching(Block { ..hold("Side plank", 30), rounds: 5 }),
    Block { ..hold("Run", 60), rounds: 4, priority: :low },
  ])

  Block { ..root, name: "Tuesday" }
}

test "an odd number of sets that isn't trimmed stays as it was typed, on the new card too" {
  tab = open_workout(tuesday())
  expect duration(tab) == "10:00"
  shorten_to(tab, "8")
  expect preview(tab) == ["8:00", "keeps 6 of 6", "keeps 2 of 4"]

  // Enter in Minutes adds no card.
  tab.press("enter")
  expect preview(tab) == ["8:00", "keeps 6 of 6", "keeps 2 of 4"]
  tab.click("Add to catalog")
  expect tab.texts(css(".workout-card h2")) == ["Tuesday", "Tuesday in 8"]
  tab.click("Tuesday in 8")
  tab.click(row("Side plank"))
  expect duration(tab) == "8:00" and tab.value("Sets") == "5"
  expect tab.is_visible("It's done as 6 sets, not 5, so that both sides do the same work.")
}

test "a shorter card can be shortened again, and a duplicate says where it came from" {
  tab = shorten_to(open_workout(tuesday()), "8")
  tab.click("Add to catalog")
  tab.click("Tuesday in 8")
  shorten_to(tab, "6")
  expect preview(tab) == ["6:00", "keeps 4 of 6", "keeps 1 of 2"]
  tab.click("Add to catalog")
  tab.click("Tuesday in 8 in 6")
  choose_from_more(tab, "Duplicate workout")
  tab.click("Catalog")
  expect tab.texts(css(".workout-card h2"))[2..]
    == ["Tuesday in 8 in 6", "Tuesday in 8 in 6 (copy)"]
  expect tab.texts(css(".workout-card .hub strong")) == ["10:00", "8:00", "6:00", "6:00"]
  expect tab.texts(css(".source")) == [
    "Shortened from Tuesday, 10:00",
    "Shortened from Tuesday in 8, 8:00",
    "Shortened from Tuesday in 8, 8:00",
  ]
}

test "sets that would switch sides go one at a time inside a pair, and two at a time outside it" {
  tab = open_workout(workout([pair([switching(Block { ..hold("Side plank", 30), rounds: 3 })])]))
  expect duration(tab) == "3:00"
  shorten_to(tab, "2")
  expect preview(tab) == ["2:00", "keeps 2 of 3"] and tab.count(css(".cycles")) == 0
  expect tab.texts(css(".shorten .sides")) == ["Left 1:00, right 1:00"]
  tab.click("Cancel")

  tab.click(row("Pair"))
  tab.click("Left, then right")
  expect duration(tab) == "2:00"
  shorten_to(tab, "1")
  expect preview(tab) == ["1:00", "keeps 2 of 4"]
  expect tab.texts(css(".cycles")) == ["Trimmed two at a time, a left and a right."]
}

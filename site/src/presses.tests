import test_tabs { BrowserTab, css }
import ./pages { Pointer, duration, open_ladders, press_at, row }

with test_tabs

// These two are pressed by their place in something larger. A step won't aim at a disabled button.
const last_arc = ".overview .dial svg"
const undo_button = ".heading .tools"

fn point_in(tab: BrowserTab, target: Str) -> (F64, F64) {
  if target == css(last_arc) { return (-2.5, -85.0) }
  if target == css(undo_button) { return (12.0, 12.0) }
  box = tab.bounding_box(target)
  (box.width / 2.0, box.height / 2.0)
}

fn press(tab: BrowserTab, pointer: Pointer, target: Str) {
  (x, y) = point_in(tab, target)
  press_at(tab, pointer, target, x, y)
}

test "a muscle group is turned on by the press that saves the sets" {
  set_time_limit(2m)
  pointer = each(Pointer.all)
  tab = open_ladders(pointer: pointer)
  tab.click(row("Goblet squat"))
  tab.type("Sets", "3")
  press(tab, pointer, css(".inspector button", text: "Chest"))
  expect tab.texts(css(".muscles [aria-pressed=true]")) == ["Chest", "Glutes", "Quads"]
  expect tab.value("Sets") == "3" and duration(tab) == "38:08"
}

test "a switch is turned on by the press that saves the rounds" {
  set_time_limit(2m)
  pointer = each(Pointer.all)
  tab = open_ladders(pointer: pointer)
  tab.click(row("Finisher"))
  tab.click("Switch sides each round")
  tab.type("Rounds", "5")
  press(tab, pointer, "Alternate what's inside, one each round")
  expect tab.is_checked("Alternate what's inside, one each round")
  expect tab.value("Rounds") == "5" and duration(tab) == "31:12"
}

data Typing { block: Text?, field: Text, text: Text }

// Saving these pushes the settings down, pulls them up, and pushes the whole page down. The first
// two also add arcs to the dial and take some away.
const more_sets = Typing { block: "Goblet squat", field: "Sets", text: "3" }
const one_round = Typing { block: "The climb", field: "Rounds", text: "1" }
const long_title = Typing { block: none, field: "Name", text: "WWWWW ".repeat(10) }

fn start_typing(tab: BrowserTab, typing: Typing) {
  tab.store(:local, "catalog", none)
  tab.reload()
  if typing.block is some(name) { tab.click(row(name)) }
  tab.type(typing.field, typing.text)
}

// What's shown and saved, and which of the settings has the focus.
fn outcome(tab: BrowserTab) -> (Text, Text?, List<Text>) {
  (tab.screen(), tab.stored(:local, "catalog"), tab.texts(css(".fields label:focus-within")))
}

test "a press after typing does just what it would after Enter" {
  set_time_limit(6m)
  pointer = each(Pointer.all)
  (typing, target) = each(
    (more_sets, css(".inspector button", text: "Calves")),
    (more_sets, "Delete block"),
    (more_sets, "Add block"),
    (more_sets, "Keep at least"),
    (more_sets, css(last_arc)),
    (one_round, css("small", text: "With 0, it may be left out.")),
    (one_round, css(last_arc)),
    (long_title, css(undo_button)),
    (long_title, "Shorten"),
    (long_title, row("Push-up")),
    (long_title, css("[role=treeitem] .tree-arrow:has(+ * .lock)")),
  )

  tab = open_ladders(pointer: pointer)
  start_typing(tab, typing)
  tab.press("enter")
  unpressed = outcome(tab)
  press(tab, pointer, target)
  expected = outcome(tab)
  expect expected != unpressed

  start_typing(tab, typing)
  press(tab, pointer, target)
  expect outcome(tab) == expected
}

test "a press on a setting that the typing takes away does nothing else" {
  set_time_limit(2m)
  pointer = each(Pointer.all)
  tab = open_ladders(pointer: pointer)
  start_typing(tab, one_round)
  tab.press("enter")
  expected = tab.screen()

  start_typing(tab, one_round)
  press(tab, pointer, "Turn back halfway, as a pyramid")
  expect tab.screen() == expected
}

test "a press that's let go somewhere else only saves the typing" {
  set_time_limit(2m)
  tab = open_ladders()
  start_typing(tab, more_sets)
  tab.hover(css(".inspector button", text: "Chest"))
  tab.pointer_down()
  tab.point_at("Delete block", 5.0, 5.0)
  tab.pointer_up()
  expect tab.texts(css(".muscles [aria-pressed=true]")) == ["Glutes", "Quads"]
  expect duration(tab) == "38:08"
}

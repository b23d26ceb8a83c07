import test_tabs { BrowserTab, css, open_blank_tab }
import ./pages { duration, row }

with test_tabs

type Pointer = mouse | finger

fn open_ladders(pointer: Pointer) -> BrowserTab {
  tab = open_blank_tab(browser: pointer.name)
  if pointer == :finger { tab.add_touch_screen() }
  tab.visit("/?card=1")
  tab.resize(1280, 1400)
  tab
}

// The pointer stays where it went down, however the page moves under it.
fn press(tab: BrowserTab, pointer: Pointer, target: Str) {
  box = tab.bounding_box(target)
  if pointer == :finger {
    tab.finger_down(target, box.width / 2.0, box.height / 2.0)
    tab.finger_up()
  } else {
    tab.point_at(target, box.width / 2.0, box.height / 2.0)
    tab.pointer_down()
    tab.pointer_up()
  }
}

test "a muscle group is turned on by the press that saves the sets" {
  set_time_limit(2m)
  pointer = each(Pointer.all)
  tab = open_ladders(pointer)
  tab.click(row("Goblet squat"))
  tab.type("Sets", "3")
  press(tab, pointer, css(".inspector button", text: "Chest"))
  expect tab.texts(css(".muscles [aria-pressed=true]")) == ["Chest", "Glutes", "Quads"]
  expect tab.value("Sets") == "3" and duration(tab) == "38:08"
}

test "a switch is turned on by the press that saves the rounds" {
  set_time_limit(2m)
  pointer = each(Pointer.all)
  tab = open_ladders(pointer)
  tab.click(row("Finisher"))
  tab.click("Switch sides each round")
  tab.type("Rounds", "5")
  press(tab, pointer, "Alternate what's inside, one each round")
  expect tab.is_checked("Alternate what's inside, one each round")
  expect tab.value("Rounds") == "5" and duration(tab) == "31:12"
}

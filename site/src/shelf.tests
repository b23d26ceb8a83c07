import test_tabs { BrowserTab }
import ./pages { block_names, enter, open_workout, row, small_workout }

with test_tabs

// Another tab renames the plank while this one is frozen, as a phone's tabs are in the background.
fn miss_an_edit(tab: BrowserTab) {
  saved = tab.stored(:local, "catalog") else panic("the catalog has been saved")
  tab.hide()
  tab.store(:local, "catalog", saved.replace("Plank", "Hollow hold"), is_heard: false)
  tab.show()
}

test "a tab that was asleep doesn't erase an edit that it missed" {
  tab = open_workout(small_workout())
  miss_an_edit(tab)
  enter(tab, "Name", "Tuesday")
  expect tab.is_visible("Another tab had changed this workout. Try that edit again.")
  expect block_names(tab).last() == "Hollow hold" and tab.value("Name") == "Leg day"
  enter(tab, "Name", "Tuesday")
  tab.reload()
  expect block_names(tab).last() == "Hollow hold" and tab.value("Name") == "Tuesday"
}

// Each way in which the open workout's screen saves something.
type Save =
  | setting
  | new_block
  | tool
  | drag
  | undo
  | redo
  | priority
  | short_card
  | copied_card
  | undeleted_card

fn make(tab: BrowserTab, save: Save) {
  match save {
    :setting => enter(tab, "Rounds", "3")
    :new_block => enter(tab, "Add an exercise", "dip")
    :tool => tab.click("Delete block")
    :drag => tab.drag(row("Goblet squat"), row("Warm-up"))
    :undo => tab.click("Undo")
    :redo => tab.click("Redo")
    :priority => {
      tab.click("Shorten")
      tab.type("Priority of Main", "Trim last")
    }
    :short_card => for button in ["Shorten", "Add to catalog"] { tab.click(button) }
    :copied_card => for button in ["More", "Duplicate workout"] { tab.click(button) }
    :undeleted_card => for button in ["More", "Delete workout", "Undo"] { tab.click(button) }
  }
}

test "no way of saving erases an edit that the tab missed" {
  set_time_limit(3m)
  tab = open_workout(small_workout())
  for rest in ["5", "15"] { enter(tab, "Rest after a set", rest) }
  tab.click("Undo")
  tab.click(row("Main"))
  miss_an_edit(tab)
  make(tab, each(Save.all))
  tab.visit("/?card=1")
  expect block_names(tab).has("Hollow hold")
}

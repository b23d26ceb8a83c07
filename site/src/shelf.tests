import test_tabs { BrowserTab }
import ./pages { block_names, enter, open_workout, small_workout }

with test_tabs

// Another tab renames the plank while this one is frozen, as a phone's tabs are in the background.
fn miss_an_edit(tab: BrowserTab) {
  saved = tab.stored(:local, "catalog") else panic("the catalog has been saved")
  tab.hide()
  tab.store(:local, "catalog", saved.replace("Plank", "Hollow hold"), is_heard: false)
  tab.show()
}

test "a tab that was asleep doesn't erase an edit that it missed" {
  tab = open_workout(small_workout())
  miss_an_edit(tab)
  enter(tab, "Name", "Tuesday")
  tab.reload()
  expect block_names(tab).last() == "Hollow hold"
}

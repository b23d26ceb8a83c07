import test_tabs { css, open_tab }
import ./helpers { workout }
import ./pages { open_workout, row }

with test_tabs

test "an empty workout says what to do" {
  tab = open_workout(workout([]))
  expect tab.texts(css(".overview .hub strong")) == ["0:00"]
  expect tab.is_visible("Add an exercise, and the sequence appears here.")
}

test "every screen fits a phone, and the sequence scrolls to its end" {
  tab = open_tab("/")
  tab.resize(360, 740)
  expect not tab.overflows_horizontally(css("html"))
  tab.click("Kettlebell Ladders")
  expect not tab.overflows_horizontally(css("html"))
    and not tab.overflows_horizontally(css(".steps"))
  for _ in 0..3 { tab.scroll_by(css(".steps"), 0.0, 5000.0) }
  expect tab.texts(css("[data-field=start]")).last() == "31:32"

  tab.click(row("Finisher"))
  expect tab.bounding_box(css(".inspector")).width == 360.0
  tab.click("Done")
  for (button, window) in [("Shorten", ".shorten"), ("Start timer", ".player")] {
    tab.click(button)
    expect not tab.overflows_horizontally(css(window))
    tab.press("escape")
  }
}

test "a printout has every step, and none of the controls" {
  tab = open_tab("/?card=1")
  expect tab.is_visible("Shorten")
  tab.set_printing(true)
  expect tab.count(css(".sequence .step")) == 87 and not tab.is_visible("Shorten")
}

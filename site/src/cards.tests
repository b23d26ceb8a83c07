import test_tabs { css }
import ./helpers { Line, outline_of }
import ./limits
import ./model
import ./pages { open_catalog }

with test_tabs

test "a card counts a block's rounds only if some of it is done" (lines: List<Line>) {
  root = outline_of(lines)
  if limits.problem(root) is not none { return }
  expect open_catalog(root).texts(css(".sections .count")) == root.children.map(section => {
    match model.rounds_done(root, section) {
      0 if section.rounds > 0 and section.children.is_empty() => "empty"
      0 => "left out"
      rounds => "× {rounds}"
    }
  })
}

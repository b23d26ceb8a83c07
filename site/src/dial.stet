// A workout drawn as rounds within rounds.
import ./outline { Block, Id }
import ./rings { Arc, Rings }
import ./timeline { Timeline }

// `children` is drawn in the hub. With `lit`, all that isn't part of that block fades.
// With `second`, a hand points at that time, and what's over fades.
// A click on an arc is a shortcut for the pointer, and the outline offers the same by keyboard.
pub view Dial(
  root: Block,
  timeline: Timeline,
  lit: Id? = none,
  second: Int? = none,
  on.pick: Id,
  children: view(),
) {
  live drawing = Rings.of(timeline)
  live by_block = arcs_by_block(@drawing)

  fn is_faded(arc: Arc) -> Bool {
    (lit is some(id) and not arc.blocks.has(id)) or arc.end <= (second else 0)
  }

  <div class="dial" class.pickable={lit is not none}>
    <svg
      viewBox="-100 -100 200 200"
      role="img"
      aria-label="The rounds of {root.name}, clockwise from the top"
    >
      <circle class="face" r="71" stroke-width="56"/>
      // A block keeps its own arcs, so a press on one still picks it if saving redraws the dial.
      for id, arcs in @by_block key id {
        <g role="presentation" on.click={on.pick(id)}>
          for at, (arc, path) in arcs key at {
            <path
              role="presentation"
              d={path}
              class="tint-{rings.hue(root, arc.blocks)}"
              class.set={arc.is_set}
              class.faded={is_faded(arc)}
            />
          }
        </g>
      }
      if second is some(now) {
        <line
          class="hand"
          y1="-42"
          y2="-99"
          transform="rotate({(360.0 * @drawing.turn_at(F64(now))).to_fixed(2)})"
        />
      }
    </svg>
    <div class="hub">children()</div>
  </div>
}

// Each arc comes with its SVG path.
fn arcs_by_block(drawing: Rings) -> Map<Id, List<(Arc, Text)>> {
  var groups = Map<Id, List<(Arc, Text)>>()
  for arc in drawing.arcs {
    id = arc.blocks.last() else panic("an arc is part of a block")
    groups.get_or_insert(id, []).push((arc, drawing.path(arc)))
  }

  groups
}

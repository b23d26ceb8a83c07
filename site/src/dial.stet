// A workout drawn as rounds within rounds.
import ./outline { Block, Id }
import ./rings { Rings }
import ./timeline { Timeline }

// `children` is drawn in the hub. With `lit`, all that isn't part of that block fades.
// With `second`, a hand points at that time, and what's over fades.
// A click on an arc is a shortcut for the pointer, and the outline offers the same by keyboard.
pub view Dial(
  root: Block,
  timeline: Timeline,
  lit: Id? = none,
  second: Int? = none,
  on.pick: Id,
  children: view(),
) {
  live drawing = Rings.of(timeline)
  live paths = @drawing.arcs.map(arc => @drawing.path(arc))

  <div class="dial" class.pickable={lit is not none}>
    <svg
      viewBox="-100 -100 200 200"
      role="img"
      aria-label="The rounds of {root.name}, clockwise from the top"
    >
      <circle class="face" r="71" stroke-width="56"/>
      for at, arc in @drawing.arcs key at {
        <path
          role="presentation"
          d={@paths[at]}
          class="tint-{rings.hue(root, arc.blocks)}"
          class.set={arc.is_set}
          class.faded={(lit is some(id) and not arc.blocks.has(id)) or arc.end <= (second else 0)}
          on.click={if arc.blocks.last() is some(id) { on.pick(id) }}
        />
      }
      if second is some(now) {
        <line
          class="hand"
          y1="-42"
          y2="-99"
          transform="rotate({(360.0 * @drawing.turn_at(F64(now))).to_fixed(2)})"
        />
      }
    </svg>
    <div class="hub">children()</div>
  </div>
}

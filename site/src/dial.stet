// A workout drawn as rounds within rounds.
import ./outline { Block }
import ./rings { Rings }
import ./timeline { Timeline }

// `children` is drawn in the hub.
pub view Dial(root: Block, timeline: Timeline, children: view()) {
  live drawing = Rings.of(timeline)

  <div class="dial">
    <svg
      viewBox="-100 -100 200 200"
      role="img"
      aria-label="The rounds of {root.name}, clockwise from the top"
    >
      <circle class="face" r="71" stroke-width="56"/>
      for at, arc in @drawing.arcs key at {
        <path
          d={@drawing.path(arc)}
          class="tint-{rings.hue(root, arc.blocks)}"
          class.set={arc.is_set}
        />
      }
    </svg>
    <div class="hub">children()</div>
  </div>
}

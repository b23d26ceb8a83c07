// The geometry of the dial. Time runs clockwise from the top. Each level of rounds is a ring, the
// sets reach from their innermost round to the rim, and the rests are the gaps.
import math { tau }
import ./outline { Block, Id, Side }
import ./timeline { Timeline }
import ./unroll { Bout, Lap }

// These are in the units of a drawing that's 200 wide, with 0 at its center.
const hub = 45.0
const rim = 97.0
const gap = 1.1

const hue_count = 6

pub data Arc {
  // The blocks that the arc is part of, from the root down to its own.
  blocks: List<Id>,
  start: Int,
  end: Int,
  ring: Int,
  is_set: Bool,
  side: Side,
}

pub data Rings { arcs: List<Arc>, ring_count: Int, seconds: Int }

pub fn Rings.of(timeline: Timeline) -> Rings {
  var arcs = List<Arc>()

  // For each ring, the latest round and the position of its arc.
  var latest = Map<Int, (Lap, Size)>()
  for bout in timeline.sets() {
    // The first lap is the whole workout, and the last is the exercise's own.
    for level in 1..bout.laps.size - 1 {
      if latest.get(level) is some((lap, at)) and lap == bout.laps[level] {
        arcs[at].end = bout.end()
      } else {
        latest[level] = (bout.laps[level], arcs.size)
        arcs.push(arc_of(bout, level))
      }
    }

    arcs.push(arc_of(bout, bout.laps.size - 1))
  }

  Rings { arcs, ring_count: arcs.map(arc => arc.ring).max() else 0, seconds: timeline.seconds }
}

fn arc_of(bout: Bout, level: Int) -> Arc {
  is_set = level == bout.laps.size - 1
  Arc {
    blocks: bout.laps[..level + 1].map(lap => lap.id),
    start: bout.start,
    end: bout.end(),
    ring: level - 1,
    is_set,
    side: if is_set { bout.effort.side } else { :both },
  }
}

// Each of a workout's top-level blocks has its own color, which all that's inside it shares.
pub fn hue(root: Block, path: [Id]) -> Int {
  (root.children.find_where(child => path.has(child.id)) else 0) % hue_count
}

// The outline of an arc, as an SVG path. A left set fills the inner half of its band, and a right
// one the outer half.
pub fn Rings.path(self, arc: Arc) -> Text {
  width = (rim - hub) / (F64(@ring_count) + 2.4)
  from = hub + F64(arc.ring) * width
  to = if arc.is_set { rim } else { from + width - gap }
  middle = (from + to) / 2.0
  (inner, outer) = match arc.side {
    :both => (from, to)
    :left => (from, middle)
    :right => (middle, to)
  }

  // A sliver is left off each end, so that neighbors with no rest between them can be told apart.
  sliver = min(0.001, @turn_at(F64(arc.end - arc.start)) / 5.0)
  wedge(@turn_at(F64(arc.start)) + sliver, @turn_at(F64(arc.end)) - sliver, inner, outer)
}

// The share of a full turn that has gone by at this second.
pub fn Rings.turn_at(self, second: F64) -> F64 { second / F64(max(@seconds, 1)) }

fn wedge(start: F64, end: F64, inner: F64, outer: F64) -> Text {
  is_long = if end - start > 0.5 { 1 } else { 0 }
  (near, far) = (inner.to_fixed(2), outer.to_fixed(2))
  outside = "M{point(start, outer)} A{far} {far} 0 {is_long} 1 {point(end, outer)}"
  "{outside} L{point(end, inner)} A{near} {near} 0 {is_long} 0 {point(start, inner)}Z"
}

fn point(turn: F64, radius: F64) -> Text {
  "{(radius * (turn * tau).sin()).to_fixed(2)} {(-radius * (turn * tau).cos()).to_fixed(2)}"
}

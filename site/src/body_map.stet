// A figure from the front and from behind, shaded by how much time each muscle group works.
import ./outline { Muscle }
import ./totals { Load }

// Each path is the figure's half on the right of the drawing, and is mirrored for the other half.
// An empty one means that the muscle doesn't show from that side.
table front(muscle: Muscle) -> Str {
  :chest                          => "M1 24 L12 23.5 Q13 31 15.5 37 Q9 43 1 40Z"
  :core                           => "M1 42.5 Q8 45.5 14 41 Q11 55 12 66 L1 74Z"
  :quads                          => "M1.5 76.5 L12.5 68.5 Q18 85 12.5 105 L5 105 Q1.5 92 1.5 76.5Z"
  :shoulders                      => shoulder
  :arms                           => arm
  :calves                         => calf
  :back or :glutes or :hamstrings => ""
}

table behind(muscle: Muscle) -> Str {
  :back                     => "M1 21 L12 23.5 Q13 31 15.5 37.5 Q11.5 52 11.5 63 L1 65.5Z"
  :glutes                   => "M1 67.5 L12 65 Q16 73 14.5 80.5 Q7 86.5 1 81Z"
  :hamstrings               => "M2 84 Q8 88 15 83 Q15.5 95 12.5 105 L5 105 Q2.5 95 2 84Z"
  :shoulders                => shoulder
  :arms                     => arm
  :calves                   => calf
  :chest or :core or :quads => ""
}

const shoulder = "M14 23.5 Q25 22.5 25 36 L17.5 35.5 Q15 30 14 23.5Z"
const arm = "M17.5 37.5 L25 38 Q28 46 26.5 54 L21 55 Q17.5 47 17.5 37.5Z M21.3 57 L27 56 Q30 64 29.5 75 L26 75.5 Q21.5 66 21.3 57Z"
const calf = "M5 110 L12.5 110 Q16 121 11 140 L7 140 Q3 122 5 110Z"
const head_hand_and_foot = "M0 1 A7.5 9 0 0 1 0 19Z M26 77.5 L29.5 77 Q32 84 28.5 86 Q25 84 26 77.5Z M7 142 L11 142 L14.5 148 L6.5 148Z"

pub view BodyMap(loads: [(Muscle, Load)]) {
  <svg
    viewBox="0 0 144 150"
    role="img"
    aria-label="The muscles worked, from the front and from behind"
  >
    <g transform="translate(35 0)"><Figure loads={loads} is_front/></g>
    <g transform="translate(109 0)"><Figure loads={loads} is_front={false}/></g>
  </svg>
}

view Figure(loads: [(Muscle, Load)], is_front: Bool) {
  for scale in [1, -1] {
    <g transform="scale({scale} 1)">
      <path d={head_hand_and_foot}/>
      for muscle in Muscle.all {
        shape = if is_front { front(muscle) } else { behind(muscle) }
        if shape.is_empty() { continue }
        <path
          d={shape}
          data-muscle={muscle}
          style.--heat="{totals.percent_of_most(loads, muscle)}%"
        />
      }
    </g>
  }
}

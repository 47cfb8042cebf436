// A friend, standing at the origin and facing right. They stoop and turn gray with age.
import ../nights { Night, Person }

pub view Figure(person: Person, night: Night) {
  meetings = person.count_of(night)
  stoop = max(0, meetings - 4) * 4

  <g
    class="figure {person.name}"
    style.color="hsl(22 {max(0, 60 - meetings * 12)}% {26 + meetings * meetings * 4 / 3}%)"
  >
    <path class="legs" d="M-5 -24 V-2 h3 M4 -24 V-2 h4"/>
    if person == :you and meetings >= 6 { <path class="cane" d="M21 0 V-31 q0 -6 -7 -5"/> }
    <g transform="rotate({stoop} 0 -24)">
      match person {
        :you => <path class="clothes" d="M-7 -58 q7 -5 14 0 L11 -20 H-12 Z"/>
        :her => {
          <path class="clothes" d="M-6 -58 q6 -5 12 0 L6 -43 L17 -12 q-17 5 -34 0 L-6 -43 Z"/>
          <circle class="hair" cx="-9" cy="-76" r="5.5"/>
        }
      }
      <g transform="rotate({-reach(meetings)} 1 -54)">
        <path class="arm" d="M1 -54 v25"/>
        <circle class="skin" cx="1" cy="-25" r="3.2"/>
      </g>
      <circle class="skin" cx="1" cy="-69" r="9"/>
      <path class="hair" d="M10 -73 a10 10 0 1 0 -16 11 q4 -3 5 -9 q6 1 11 -2 Z"/>
      <circle class="eye" cx="6" cy="-68.5" r="1.1"/>
    </g>
  </g>
}

// How far the arm is raised, in degrees. Their hands meet only on the middle night.
table reach(meetings: Night) -> Int {
  1    => 8
  2    => 28
  3    => 15
  4    => 139
  else => 108
}

// The tower and the moon. The origin is midway between the two friends, so that half a turn shows
// the same night from her side.
import ../loans { Loan }
import ../nights { Night, Person }
import ./figure { Figure }
import ./keepsakes { KeepsakeShape }
import ./weather { Stars, Weather }

// The town gains two of these houses every ten years.
const houses: List<(Int, Int)> = [
  (-190, 212), (150, 210), (-228, 218), (190, 215), (-150, 208), (232, 222), (-270, 226),
  (274, 230), (112, 207), (-310, 234), (314, 238), (-350, 243), (352, 246), (-205, 244),
]

pub view Sky(night: Night, reader: Person, aloft: [Loan]) {
  // They stand closest on the middle night.
  live apart = 22 + (night - 4).abs() * 7

  <div class="sky night-{night}" class.turned={reader == :her}>
    <svg
      viewBox="-300 -228 600 456"
      role="img"
      aria-label="You, aged {Person.you.age_on(night)}, on the tower, and Eve, aged {Person.her.age_on(night)}, on her moon"
    >
      <Gradients/>
      <g class="world">
        <rect x="-1500" y="-1500" width="3000" height="3000" fill="url(#air)"/>
        <Stars/>
        if night == 7 {
          <circle cx="250" cy="165" r="230" fill="url(#glow)"/>
          <circle cx="250" cy="165" r="34" fill="#ffe9b8"/>
        }
        <g class="orbit" key={night}>
          <g transform="rotate(180) translate({-@apart} 78)">
            <Moon aloft={aloft} night={night}/>
            <Figure person={:her} night={night}/>
          </g>
        </g>
        <path
          class="far"
          d="M-1500 190 H-600 Q-420 110 -250 165 T60 170 T380 160 T700 190 H1500 V1500 H-1500 Z"
        />
        <g transform="translate({-@apart} 78)">
          <Tower/>
          <Figure person={:you} night={night}/>
        </g>
        <Town night={night}/>
        <Weather night={night}/>
      </g>
    </svg>
  </div>
}

view Gradients() {
  <defs>
    <linearGradient id="air" gradientUnits="userSpaceOnUse" x1="0" y1="-220" x2="0" y2="200">
      <stop class="zenith" offset="0"/>
      <stop class="midair" offset="0.6"/>
      <stop class="horizon" offset="1"/>
    </linearGradient>
    <radialGradient id="glow">
      <stop offset="0" stop-color="#ffd98a" stop-opacity="0.7"/>
      <stop offset="0.35" stop-color="#ffd98a" stop-opacity="0.2"/>
      <stop offset="1" stop-color="#ffd98a" stop-opacity="0"/>
    </radialGradient>
    <radialGradient id="haze">
      <stop offset="0" stop-color="#dfe4ff" stop-opacity="0.4"/>
      <stop offset="1" stop-color="#dfe4ff" stop-opacity="0"/>
    </radialGradient>
  </defs>
}

// It's drawn her way up, with the origin at her feet.
view Moon(aloft: [Loan], night: Night) {
  is_lit = night != 5

  <g class="moon" class.lit={is_lit}>
    if is_lit { <circle cy="130" r="250" fill="url(#haze)"/> }
    <circle class="ground" cy="130" r="130"/>
    for (x, y, radius) in [
      (-52, 62, 17), (34, 44, 10), (66, 112, 25), (-18, 134, 12), (-84, 140, 14), (10, 205, 28),
    ]
        key x {
      <circle class="crater" cx={x} cy={y} r={radius}/>
    }
    <g transform="rotate(-24 0 130)">
      if is_lit {
        <circle class="lamplight" cy="-62" r="105" fill="url(#glow)"/>
      }
      <path class="post" d="M0 1 V-52 M-6 0 H6"/>
      <path class="lantern" d="M-5 -52 L-8 -68 L0 -76 L8 -68 L5 -52 Z"/>
    </g>
    <g transform="rotate(-58 0 130)">
      <path class="hut" d="M-20 3 V-24 H7 V-46 H13 V-24 H20 V3 Q0 -1 -20 3 Z"/>
      <path class="roof" d="M-25 -23 L-15 -39 H15 L25 -23 Z"/>
      <path class="lantern" d="M-5 0 V-14 a5 5 0 0 1 10 0 V0 Z"/>
    </g>
    for at, loan in aloft {
      <g transform="rotate({28 + at * 19} 0 130)">
        <KeepsakeShape
          keepsake={loan.keepsake}
          way={if loan.down_on == night { :down } else { :up }}
        />
      </g>
    }
  </g>
}

view Tower() {
  <path class="stone" d="M-44 0 H36 V12 L24 22 L30 140 H-38 L-32 22 L-44 12 Z"/>
  <path class="mortar" d="M-44 12 H36 M-22 36 h14 M4 48 h14 M-28 84 h12 M8 100 h15"/>
  <path class="vane" d="M-38 0 V-46 M-48 -38 H-28 l-4 -3 m4 3 l-4 3"/>
  <path class="window" d="M-9 76 V62 a5 5 0 0 1 10 0 V76 Z"/>
}

view Town(night: Night) {
  <path class="hill" d="M-1500 320 H-620 Q-20 80 600 320 H1500 V1500 H-1500 Z"/>
  for (x, y) in houses[..night * 2] key x {
    <g transform="translate({x} {y})">
      <path class="house" d="M-13 6 V-15 L0 -27 L6 -21 V-27 H10 V-18 L13 -15 V6 Z"/>
      <rect class="window" x="-3" y="-12" width="6" height="7"/>
    </g>
  }
  <path class="near" d="M-1500 330 H-500 Q-250 290 0 350 T500 340 H1500 V1500 H-1500 Z"/>
}

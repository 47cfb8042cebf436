import ../scene { Keepsake, Way }

// A keepsake as it is when it goes this way: worn going up, and new coming down. It stands on the
// origin, and is at most 40 wide and 48 high.
pub view KeepsakeShape(keepsake: Keepsake, way: Way) {
  <g class="keepsake" data-keepsake="{keepsake.name} {way.name}" stroke-linecap="round">
    match (keepsake, way) {
      (:scarf, :up) => {
        <path
          d="M-13 -36 Q0 -28 13 -36 M-13 -30 Q0 -21 13 -30 M7 -27 L9 -9"
          fill="none"
          stroke="#dd4f55"
          stroke-width="7"
        />
        <path d="M6 -8 l1 8 M9 -8 l1 8 M12 -9 l1 8" stroke="#dd4f55" stroke-width="1.5"/>
        <path
          d="M-15 -34 Q0 -23 15 -34 M5 -18 h6 M6 -13 h6"
          fill="none"
          stroke="#9e2c3b"
          stroke-width="1.4"
        />
      }
      (:scarf, :down) => {
        <circle cy="-13" r="13" fill="#dd4f55"/>
        <path
          d="M-11 -18 q12 0 19 14 M-12 -11 q8 0 13 10 M-5 -24 q11 2 17 13"
          fill="none"
          stroke="#9e2c3b"
          stroke-width="1.4"
        />
        <path d="M4 -1 q10 1 15 -4" fill="none" stroke="#dd4f55" stroke-width="1.6"/>
      }
      (:tree, :up) => {
        <path d="M0 -10 q-1 -10 3 -20" fill="none" stroke="#9a6b45" stroke-width="3"/>
        <path d="M-10 -23 a8 8 0 0 1 0 -15 a12 11 0 0 1 23 0 a8 8 0 0 1 0 15 Z" fill="#5fa46e"/>
        <path d="M-8 -30 h0 M1 -40 h0 M4 -29 h0 M12 -33 h0" stroke="#fff2f4" stroke-width="4"/>
        <path d="M-9 -12 H9 L6 0 H-6 Z" fill="#c96f48"/>
      }
      (:tree, :down) => {
        <path d="M0 -22 C12 -8 7 0 0 0 C-7 0 -12 -8 0 -22 Z" fill="#a8703f"/>
        <path d="M-2 -13 q-3 5 -1 8" fill="none" stroke="#e5bb8a" stroke-width="1.6"/>
      }
      (:cup, :up) => {
        <path
          d="M-18 -21 L-5 -23 L-8 -15 L-2 -10 L-5 0 Q-17 -1 -18 -21 Z M1 -23 L12 -21 Q11 -1 0 0 L3 -10 L-3 -15 Z"
          fill="#4f8fdd"
        />
        <path d="M11 -2 q4 -9 8 0" fill="none" stroke="#4f8fdd" stroke-width="2.5"/>
      }
      (:cup, :down) => {
        <path d="M-14 -22 H12 Q12 0 -1 0 Q-14 0 -14 -22 Z" fill="#4f8fdd"/>
        <path d="M11 -18 c10 -1 8 11 -3 11" fill="none" stroke="#4f8fdd" stroke-width="2.5"/>
        <path d="M-10 -15 q3 -4 6 0 t6 0 t6 0" fill="none" stroke="#fff" stroke-width="1.4"/>
      }
      (:candle, _) => {
        height = if way == :up { 7 } else { 36 }
        <rect
          x="-5"
          y={-4 - height}
          width="10"
          height={height}
          rx="2"
          fill="#fbf1d6"
          stroke="#c9a55c"
        />
        <path d="M0 {-5 - height} v-4 M-13 -2 H13" stroke="#c9a55c" stroke-width="2.5"/>
      }
    }
  </g>
}

pub view KeepsakeIcon(keepsake: Keepsake, way: Way) {
  <svg viewBox="-22 -48 44 56" width="40" height="50" aria-hidden="true" style.flex="none">
    <KeepsakeShape keepsake={keepsake} way={way}/>
  </svg>
}

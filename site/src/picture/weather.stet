// The stars, and what each night has in front of them.
import random
import ../nights { Night }

data Speck { x: Int, y: Int, size: F64, delay_ms: Int }

const stars = scatter(1, 260)
const drops = scatter(2, 170)

fn scatter(seed: u64, count: Int) -> List<Speck> {
  var rng = random.new(seed)
  List.filled_by(count, _ => Speck {
    x: rng.below(1000) - 500,
    y: rng.below(1200) - 600,
    size: 0.5 + F64(rng.below(12)) / 10.0,
    delay_ms: -rng.below(6000),
  })
}

pub view Stars() {
  <g class="stars">
    for at, star in stars key at {
      <circle cx={star.x} cy={star.y} r={star.size} opacity={star.size / 2.0}/>
    }
  </g>
}

pub view Weather(night: Night) {
  <g class="weather">
    if night == 6 {
      for y in [-110, 20, 120, 190] {
        <ellipse
          class="fog"
          cx={y}
          cy={y}
          rx="560"
          ry="70"
          fill="url(#haze)"
          style.animation-delay="{-y.abs() * 60}ms"
        />
      }
    }
    for at, drop in drops key at {
      match night {
        2 => <path
          class="rain"
          d="M{drop.x} {drop.y} l-4 18"
          style.animation-delay="{drop.delay_ms}ms"
        />
        3 => <circle
          class="snow"
          cx={drop.x}
          cy={drop.y}
          r={drop.size + 1.2}
          style.animation-delay="{drop.delay_ms}ms"
        />
        4 if drop.y > 0 => <circle
          class="firefly"
          cx={drop.x}
          cy={drop.y / 2}
          r={drop.size + 1.0}
          style.animation-delay="{drop.delay_ms}ms"
        />
        5 if at % 3 == 0 => <path
          class="gust"
          d="M{drop.x} {drop.y} q30 -9 60 0 t60 0"
          style.animation-delay="{drop.delay_ms}ms"
        />
        else => {}
      }
    }
  </g>
}

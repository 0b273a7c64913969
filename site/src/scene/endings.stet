// What's drawn when the cart is caught or lost. `since` counts milliseconds from the start of the
// unison or from the splash, and is negative before that.
import math { tau }
import ./camera { fall_ms }
import ./figures { Coconut }

// Rays that burst from the handle, and flare with each note of the unison.
pub view Sunburst(since: Int, flare: F64) {
  <g
    class="sunburst"
    opacity={0.22 + 0.3 * flare}
    transform="translate({camera.runner_x + 50.0} 342) rotate({F64(since) / 150.0}) scale({min(1.0, F64(since) / 400.0)})"
  >
    for ray in 0..18 {
      <path d="M0 0L1600 -130V130z" transform="rotate({ray * 20})" fill="#ffd34d"/>
    }
  </g>
}

// How a cart that has left the quay is moved from where it was.
pub fn tumble(since: Int) -> Text {
  fallen = (F64(since + fall_ms) / F64(fall_ms)).clamp(0.0, 1.25)
  "translate({150.0 * fallen} {80.0 * fallen * fallen}) rotate({30.0 * fallen})"
}

// The open water beyond the end of the quay, which is at the origin.
pub view QuayEnd() {
  <rect class="water" y="365" width="3000" height="170"/>
  <rect x="-14" y="367" width="16" height="170" fill="#3d2a3c"/>
}

pub view Splash(since: Int) {
  live flown = min(1.0, F64(since) / 1100.0)

  if since >= 0 {
    for i in 0..7 {
      height = 4.0 * @flown * (1.0 - @flown) * F64(120 + i * 53 % 110)
      bob = 3.0 * (F64(since) / 900.0 * tau + F64(i)).sin()
      <g transform="translate({190.0 + @flown * F64(i * 46 - 150)} {484.0 - height + bob})">
        <Coconut is_green={i % 3 == 1}/>
      </g>
    }
  }
  <rect x="2" y="488" width="3000" height="60" fill="#20677f"/>
  <path
    d="M8 488h3000"
    stroke="#bfe6e4"
    stroke-width="4"
    stroke-linecap="round"
    stroke-dasharray="36 22"
  />
}

// The runner and the cart. Each stands on the origin, and faces right.
import math { pi }

// Two straight bones from a joint. Angles are in radians, forward from straight down.
fn limb(x: F64, y: F64, length: F64, upper: F64, lower: F64) -> Text {
  "M {x} {y} {bone(length, upper)} {bone(length, lower)}"
}

fn bone(length: F64, angle: F64) -> Text { "l {length * angle.sin()} {length * angle.cos()}" }

fn leg(phase: F64, effort: F64) -> Text {
  thigh = effort * (0.25 + 0.8 * phase.sin())
  shin = thigh - effort * (0.85 + 0.75 * phase.cos())
  "{limb(0.0, -62.0, 30.0, thigh, shin)} {bone(9.0, shin + pi / 2.0)}"
}

fn arm(phase: F64) -> Text {
  limb(9.0, -101.0, 21.0, phase.sin() - 0.2, phase.sin() + 1.4)
}

// `steps` counts the steps taken, with the fraction of the one that's under way.
pub view Runner(steps: F64, is_standing: Bool, is_reaching: Bool) {
  live phase = if is_standing { 1.5 } else { pi * steps }
  live effort = if is_standing { 0.2 } else { 1.0 }

  <g class="runner" transform="translate(0 {3.0 - 8.0 * @phase.sin().abs()})">
    <path class="limb far" d={arm(@phase)} stroke-width="8"/>
    <path class="limb far" d={leg(@phase + pi, @effort)} stroke-width="11"/>
    <path class="limb" d={leg(@phase, @effort)} stroke-width="11"/>
    <path d="M-11 -72h25l8 26q-20 7 -40 -1z" fill="#f6efe0"/>
    <path d="M-16 -53q19 7 36 1" fill="none" stroke="#0f8f94" stroke-width="4"/>
    <path d="M-12 -69l8 -35q12 -11 25 1l-6 35z" fill="#d9372b"/>
    <path class="limb" d="M11 -107l3 -9" stroke-width="9"/>
    <circle cx="17" cy="-124" r="13" fill="#6b3c24"/>
    <path d="M4 -128l3 -13q12 -3 23 3l-1 10q-12 -4 -25 0z" fill="#fff8e8"/>
    <path
      d="M8 -135q10 -2 19 1"
      stroke="#e0a021"
      stroke-width="2"
      stroke-dasharray="2 2"
      fill="none"
    />
    <circle cx="24" cy="-123" r="1.7" fill="#1b1210"/>
    <path
      class="limb"
      d={if is_reaching { limb(9.0, -101.0, 22.0, 1.1, 1.4) } else { arm(@phase + pi) }}
      stroke-width="8"
    />
  </g>
}

const load: List<(Int, Int)> = [
  (-14, -134), (14, -136), (-41, -113), (-14, -114), (14, -115), (41, -112),
  (-54, -91), (-27, -92), (0, -93), (27, -92), (54, -91),
]

// A mkokoteni, the city's wooden handcart. `jolt` goes from 1 as it hits something down to 0.
pub view Cart(rolled: F64, jolt: F64) {
  <g transform="translate(0 {-7.0 * jolt}) rotate({-3.0 * jolt} 0 -32)">
    for i, place in load key i {
      hop = jolt * F64(22 - 2 * i + i * 7 % 5 * 2)
      <g transform="translate({place.0} {F64(place.1) - hop}) rotate({i * 70})">
        <Coconut is_green={i % 3 == 1}/>
      </g>
    }
    <path d="M-60 -56L-134 -88" stroke="#6d4020" stroke-width="7" stroke-linecap="round"/>
    <rect x="-72" y="-88" width="144" height="40" rx="3" fill="#13868b"/>
    <path d="M-72 -86h144M-72 -50h144M-66 -96v50M66 -96v50" stroke="#f3b62b" stroke-width="5"/>
    <text class="slogan" y="-69">"HAKUNA BREKI"</text>
  </g>
  <g transform="translate(0 {-31.0 - 5.0 * jolt}) rotate({(rolled / 31.0).to_degrees()})">
    <circle r="31" fill="#231c26"/>
    <circle r="18" fill="#f6efe0"/>
    <path d="M-17 0h34M0 -17v34" stroke="#d9372b" stroke-width="6"/>
    <circle r="5" fill="#231c26"/>
  </g>
}

pub view Coconut(is_green: Bool = false) {
  <ellipse
    rx="15.5"
    ry="14"
    fill={if is_green { "#7ba32e" } else { "#7a4826" }}
    stroke="#3d2414"
    stroke-width="1.5"
  />
  <path d="M4 -5h.1M9 -1h.1M3 2h.1" stroke="#3d2414" stroke-width="3.5" stroke-linecap="round"/>
}

// The picture of the chase. It shows nothing that the player needs and can't also hear.
import ../audio/finale
import ../rules/chase { Chase }
import ../rules/round { Mark }
import ../rules/route { Hit, Surface }
import ./backdrop { Backdrop }
import ./camera { Camera, ground_y, runner_x }
import ./endings { QuayEnd, Splash, Sunburst }
import ./figures { Cart, Runner }

pub view Scene(chase: Chase, shot: Camera) {
  live round = chase.round
  live cart_x = runner_x + shot.distance
  live bounce = jolt(chase, shot.time)
  live since_ending = shot.time - finale.starts(chase)

  // The end of the quay slides in with the ground, and stops under the cart's wheel.
  live edge_x = @cart_x + F64(max(0, -@since_ending - camera.fall_ms)) * shot.speed(@round)

  <svg
    class="scene"
    viewBox="0 0 1200 520"
    preserveAspectRatio="xMidYMax meet"
    aria-hidden="true"
    style.--zoom={shot.zoom(chase)}
  >
    <Backdrop shot={shot}/>
    if chase.cue == :caught and @since_ending >= 0 {
      <Sunburst since={@since_ending} flare={@bounce}/>
    }
    <Road travelled={shot.travelled}/>
    if not chase.is_over() {
      <rect class="footing" x={runner_x - 23.0} y="437" width="46" height="79" rx="22"/>
      for i, hit in @round.phrase.hits key i {
        if @round.sounded(hit) <= shot.time {
          <Step hit={hit} mark={@round.marks[i]} x={shot.x_of(@round, hit)}/>
        }
      }
    }
    if chase.cue == :escaped { <g transform="translate({@edge_x} 0)"><QuayEnd/></g> }
    <g class="cart" transform="translate({@cart_x} {ground_y})">
      <g transform={if chase.cue == :escaped { endings.tumble(@since_ending) } else { "" }}>
        <Cart rolled={shot.travelled} jolt={@bounce}/>
      </g>
    </g>
    if chase.cue == :escaped {
      <g class="splash" transform="translate({@edge_x} 0)"><Splash since={@since_ending}/></g>
    }
    <g transform="translate({runner_x} {ground_y})">
      <Runner
        steps={F64(shot.time) / F64(@round.pace.tick_ms) + 0.45}
        is_standing={shot.has_stopped(chase)}
        is_reaching={@round.gap == :one_beat}
      />
    </g>
  </svg>
}

// How hard the cart is still bouncing from the last thing that it hit.
fn jolt(chase: Chase, time: Int) -> F64 {
  strikes = if chase.cue == :caught {
    finale.unison_hits(chase).map(it => it.0)
  } else {
    chase.round.phrase.hits.map(hit => chase.round.sounded(hit))
  }

  latest = strikes.last_where(at => at <= time) else return 0.0
  max(0.0, 1.0 - F64(time - latest) / 220.0)
}

view Road(travelled: F64) {
  <rect x="-900" y="418" width="3000" height="110" fill="#5a3f45"/>
  <rect x="-900" y="412" width="3000" height="20" fill="#c79a72"/>
  <g class="paving" transform="translate({-travelled.floor_mod(150.0)} 0)">
    <path d="M-900 447h3200M-935 477h3200M-915 507h3200"/>
  </g>
}

table outline(surface: Surface) -> Str {
  :stones   => "M-17 -5l9 -11h17l8 10l-3 17l-12 5l-16 -5z"
  :steps    => "M-16 15v-30h21v8h11v22z"
  :planks   => "M-11 -15h28l-6 30h-28z"
  :coconuts => "M-16 0a16 16 0 1 0 32 0a16 16 0 1 0 -32 0"
}

// What the cart hit, on its way to the runner's feet. High notes take the upper lane.
pub view Step(hit: Hit, mark: Mark, x: F64, is_past: Bool = false) {
  <g
    class="step {hit.foot.name}"
    class.landed={mark is :landed(_)}
    class.slipped={mark == :wrong_foot or (mark == :owed and is_past)}
    transform="translate({x.to_fixed(1)} {if hit.foot == :left { 495 } else { 458 }})"
  >
    <path d={outline(hit.surface)}/>
    <text y="6">
      match mark {
        :landed(_) => "✓"
        :wrong_foot => "×"
        :owed if is_past => "–"
        :owed => if hit.foot == :left { "F" } else { "J" }
      }
    </text>
  </g>
}

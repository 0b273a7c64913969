// A phrase's steps laid out to be read, with the numbers that the coach calls them by.
import ../rules/round { Round }
import ./scene { Step }

const tick_width = 36.0

// Until the round is judged, a step that's owed hasn't been missed.
pub view Chart(round: Round, is_judged: Bool) {
  <svg class="chart" viewBox="-50 434 532 104" aria-hidden="true">
    for i, hit in round.phrase.hits key i {
      x = x_at(round, round.due(hit))
      <Step hit={hit} mark={round.marks[i]} x={x} is_past={is_judged}/>
      <text class="number" x={x} y="531">"{i + 1}"</text>
    }
    for i, stray in round.strays key i {
      <text class="stray" x={x_at(round, stray).to_fixed(1)} y="486">"+"</text>
    }
  </svg>
}

fn x_at(round: Round, time: Int) -> F64 {
  tick_width * F64(time - round.echo_starts()) / F64(round.pace.tick_ms)
}

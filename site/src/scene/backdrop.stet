// What's behind the road, in strips that slide more slowly the further off they are.
import ../rules/route { District }
import ./camera { Camera }
import ./harbour { Dhow, Freighter, Railing }
import ./town { House, Minaret, Offices, Palm, Rampart, Stall, Tusks, vary }

pub view Backdrop(shot: Camera) {
  live district = shot.district

  <g class="backdrop" opacity={shot.clarity}>
    <circle cx="1090" cy={128 + 36 * Int(@district)} r={30 + 9 * Int(@district)} fill="#fff3c4"/>
    if @district == :quay {
      <Sea along={shot.along_street}/>
    } else {
      <Strip slid={shot.along_street * 0.12} width={300.0} y={412}>
        view tile(plot) { <Skyline plot={plot}/> }
      </Strip>
    }
    <Strip slid={shot.along_street * 0.45} width={200.0} y={412}>
      view tile(plot) { <Plot district={@district} plot={plot}/> }
    </Strip>
  </g>

  // A little dust in the air sets the runner and the cart off from the busy street.
  <linearGradient id="dust" x2="0" y2="1">
    <stop offset="0" stop-color="#ffdf9e" stop-opacity="0"/>
    <stop offset="1" stop-color="#ffdf9e" stop-opacity="0.45"/>
  </linearGradient>
  if @district != :quay {
    <rect x="-900" y="130" width="3000" height="282" fill="url(#dust)"/>
  }
}

view Strip(slid: F64, width: F64, y: Int, tile: view(Int)) {
  live plots = camera.tiles(slid, width)

  <g transform="translate({-slid} {y})">
    for plot in @plots {
      <g transform="translate({F64(plot) * width} 0)">tile(plot)</g>
    }
  </g>
}

view Skyline(plot: Int) {
  <path
    d="M0 0V{-90 - vary(plot, 60)}h70V-80h40v-30q30 -56 60 0v20h50V{-110 - vary(plot + 1, 70)}h80V0z"
    fill="#b9778a"
    opacity="0.3"
  />
}

view Plot(district: District, plot: Int) {
  match district {
    :tusks => match plot.floor_mod(8) {
      2 => <Palm x={30} height={190}/>
      3 => <Tusks/>
      4 => <Palm x={150} height={170}/>
      else => <Offices plot={plot}/>
    }
    :market if plot.floor_mod(5) == 3 => <Grove/>
    :market => <Stall plot={plot}/>
    :old_town if plot.floor_mod(6) == 4 => <Minaret/>
    :old_town => <House plot={plot}/>
    :fort if plot.floor_mod(8) == 7 => <Grove/>
    :fort => <Rampart is_bastion={plot.floor_mod(8) % 3 == 0}/>
    :quay => <Railing/>
  }
}

view Grove() {
  <Palm x={50} height={240}/>
  <Palm x={110} height={170}/>
}

view Sea(along: F64) {
  <rect class="water" x="-900" y="296" width="3000" height="120"/>
  <path
    d="M1030 306h120m-100 14h84m-104 16h70m-20 18h84m-70 22h50"
    stroke="#ffdf9e"
    stroke-width="4"
    stroke-linecap="round"
    opacity="0.7"
  />
  <Strip slid={along * 0.03 - 520.0} width={900.0} y={298}>
    view tile(_plot) { <Freighter/> }
  </Strip>
  <Strip slid={along * 0.14} width={640.0} y={362}>
    view tile(_plot) { <Dhow/> }
  </Strip>
}

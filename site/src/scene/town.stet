// The buildings along the way. Each stands on the origin and fills a plot that's 200 wide. A plot's
// number picks its colors and its size.

const plaster: List<Literal> = ["#f7ecd6", "#ecc179", "#e9a48b", "#fbf6ea", "#a9cfc4", "#f1d9a8"]
const cloth: List<Literal> = ["#d9372b", "#13868b", "#f3b62b", "#6b3f9e", "#e8672c", "#2c62b5"]

// A number below `count` that looks random, but is always the same for one plot.
pub fn vary(plot: Int, count: Int) -> Int { (plot * plot * 37 + plot * 101).floor_mod(251) % count }

pub view Palm(x: Int, height: Int) {
  <g transform="translate({x} 0)">
    <path d="M-6 0q4 {-height / 2} 22 {-height}h5q-14 {height / 2} -15 {height}z" fill="#80583c"/>
    for angle in [-175, -140, -105, -65, -25, 15] {
      <path
        transform="translate(18 {-height}) rotate({angle}) scale(1 {if angle < -90 { -1 } else { 1 }})"
        d="M0 0q38 -24 72 18q-36 -20 -72 -18z"
        fill={if angle % 2 == 0 { "#2f7d4f" } else { "#256a48" }}
      />
    }
    <path d="M14 {6 - height}h.1m9 1h.1" stroke="#5c3a1e" stroke-width="10" stroke-linecap="round"/>
  </g>
}

pub view Offices(plot: Int) {
  live floors = 2 + vary(plot, 3)
  live top = -74 - 36 * @floors

  <rect x="12" y={@top} width="176" height={-@top} fill={plaster[plot.floor_mod(6)]}/>
  <rect x="6" y={@top - 6} width="188" height="8" fill="#c98f6b"/>
  for floor in 0..@floors {
    <path
      d="M28 {@top + 26 + 36 * floor}h146"
      stroke="#6b9cab"
      stroke-width="17"
      stroke-dasharray="22 9"
    />
  }
  <path d="M26 -22h150" stroke="#86675f" stroke-width="44" stroke-dasharray="42 11"/>
  <path d="M12 -62h176l8 18h-192z" fill={cloth[vary(plot, 6)]}/>
}

// The two pairs of aluminium tusks that arch over Moi Avenue.
pub view Tusks() {
  for x in [0, 200] {
    for side in [-1, 1] {
      <g transform="translate({x} 0) scale({side} 1)">
        <path
          d="M-100 0Q-108 -190 34 -262Q-76 -170 -72 0z"
          fill="#fffdf6"
          stroke="#bfae94"
          stroke-width="2"
        />
        <path d="M-102 0v-44h33v44z" fill="#8f8a86"/>
      </g>
    }
  }
}

pub view Stall(plot: Int) {
  live top = -170 - 14 * vary(plot, 4)

  <rect y={@top} width="201" height={-@top} fill={plaster[plot.floor_mod(6)]}/>
  <path d="M-6 {@top}l22 -24h168l22 24z" fill="#b5573a"/>
  for i in 0..4 {
    <rect
      x={18 + 43 * i}
      y={@top + 12}
      width="32"
      height="40"
      fill={cloth[(plot + i).floor_mod(6)]}
      stroke={cloth[(plot + i + 2).floor_mod(6)]}
      stroke-width="4"
    />
    <circle cx={34 + 43 * i} cy={@top + 32} r="7" fill="#fff8e8"/>
  }
  <rect x="22" y="-90" width="156" height="90" fill="#a88468"/>
  <path d="M10 -94h180" stroke="#fff8e8" stroke-width="24"/>
  <path d="M10 -92h180" stroke={cloth[vary(plot, 6)]} stroke-width="28" stroke-dasharray="20"/>
  for i in 0..3 {
    <path
      class="fruit"
      d="M{38 + 50 * i} -39h25m-19 -10h13m-7 -10h1"
      stroke="hsl({15 + 30 * (plot + i).floor_mod(3)} 80% 50%)"
    />
  }
  <rect x="18" y="-34" width="164" height="34" fill="#c99a62"/>
}

// A house of coral rag, with a carved door and a fretwork balcony.
pub view House(plot: Int) {
  live top = -206 - 24 * vary(plot, 4)
  live wood: Literal = if plot.floor_mod(3) == 0 { "#2b7a78" } else { "#7a4a32" }

  <rect y={@top} width="201" height={-@top} fill={plaster[plot.floor_mod(6)]}/>
  <rect y={@top} width="9" height={-@top} fill="#5a3f45" opacity="0.15"/>
  <path
    d="M0 {@top}h201"
    stroke={plaster[plot.floor_mod(6)]}
    stroke-width="18"
    stroke-dasharray="13 7"
  />
  if @top < -240 {
    <path d="M40 {@top + 36}h124" stroke={@wood} stroke-width="30" stroke-dasharray="11 2 11 26"/>
  }
  <rect x="34" y="-176" width="132" height="62" fill="#5a3f45" opacity="0.45"/>
  <path d="M18 -174l14 -18h136l14 18z" fill="#b5573a"/>
  <path
    d="M32 -174v62h136v-62M77 -174v62M123 -174v62M32 -138h136M40 -112l10 14M160 -112l-10 14"
    fill="none"
    stroke={@wood}
    stroke-width="5"
  />
  <path d="M32 -125h136" stroke={@wood} stroke-width="24" stroke-dasharray="4 3"/>
  <path
    d="M74 0v-62q0 -20 26 -30q26 10 26 30v62M100 0v-66M74 -64h52"
    fill="#a9754d"
    stroke={@wood}
    stroke-width="5"
  />
  <path
    d="M84 -48h34M84 -32h34M84 -16h34"
    stroke="#f3b62b"
    stroke-width="3"
    stroke-dasharray="3 7"
  />
}

pub view Minaret() {
  <path d="M66 0l14 -280h-7v-10h13v-22q14 -30 28 0v22h13v10h-7l14 280z" fill="#fffdf6"/>
  <path
    d="M100 -306v250"
    stroke="#2b7a78"
    stroke-width="8"
    stroke-linecap="round"
    stroke-dasharray="10 48"
  />
  <path d="M0 0v-70h201v70z" fill="#f7ecd6"/>
  <path d="M0 -70h201" stroke="#2b7a78" stroke-width="6"/>
}

pub view Rampart(is_bastion: Bool) {
  live top = if is_bastion { -232 } else { -150 }
  live stone: Literal = if is_bastion { "#e6ab6c" } else { "#cf915f" }

  <path d="M-1 0V{@top}h202V0z" fill={@stone}/>
  <path d="M-1 {@top}h202" stroke={@stone} stroke-width="36" stroke-dasharray="30 13"/>
  <path
    d="M20 -60h50m40 -34h60m-130 -26h34m50 92h44"
    stroke="#a5683f"
    stroke-width="9"
    stroke-linecap="round"
    opacity="0.35"
  />
  if is_bastion {
    <path
      d="M48 -170v-16m52 16v-16m52 16v-16"
      stroke="#6e4234"
      stroke-width="13"
      stroke-linecap="round"
    />
    <path d="M-1 -144h202" stroke="#b97d4e" stroke-width="5"/>
  } else {
    <path d="M74 -26l62 -14" stroke="#4b3d48" stroke-width="13" stroke-linecap="round"/>
    <circle cx="90" cy="-14" r="14" fill="#7a4a32"/>
  }
}

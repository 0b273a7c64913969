// The streets between the Tusks and the harbour, and the tunes that a seed lays along them.
import random { Rng }
import ./pace { Pace }

// A phrase's last beat and a half are silent, which leaves time to judge it before the cue.
pub const last_tick = 12

pub type Seed = Int where 1 <= it <= 9999, "Routes go from 1 to 9999."
pub type Tick = Int where 0 <= it <= last_tick
pub type Foot = left | right
pub type Surface = stones | steps | planks | coconuts

pub table District | title: Str   | phrases: Int {
  tusks            | "The Tusks"  | 3
  market           | "Market"     | 3
  old_town         | "Old Town"   | 3
  fort             | "Fort Jesus" | 3
  quay             | "The quay"   | 4
}

// Something that the cart hits, and the runner then steps on. Pitches are MIDI note numbers.
pub data Hit { tick: Tick, foot: Foot, surface: Surface, pitch: Int }

// Two bars of one street. The ground plays the first, and the jolted coconuts play the second.
pub data Phrase { district: District, street: Text, hits: List<Hit> } where hits.size >= 5

// The scales have five notes, so that a tune agrees with its own echo at any distance. They
// climb from the tonic within one octave, so a higher degree is always a higher note. The first
// three, which are the left foot's, lie within a fourth.
pub data Key { tonic: Int, scale: List<Int> }
  where scale.size == 5
    and scale[0] == 0
    and 0 < scale[1] < scale[2] < scale[3] < scale[4] < 12
    and scale[2] <= 5

pub data Route { seed: Seed, pace: Pace, key: Key, phrases: List<Phrase> } where phrases.size > 0

const scales: List<List<Int>> = [[0, 2, 4, 7, 9], [0, 3, 5, 7, 10], [0, 4, 5, 7, 10]]

// Rhythms for the first and second bars, from the easiest row to the hardest. Each character is a
// tick: a left foot, a right foot or a rest.
const openings: List<List<Text>> = [
  ["L.R.L...", "L.L.R...", "L...R.R.", "R.R.L...", "L.R.L.R."],
  ["L..R..L.", "L.RRL...", "L..L..R.", "LLR.R...", "L...RRL."],
  ["L..RL.R.", "L.RL.RL.", "LR.RL.R.", "L..L.RR.", "R.RL..L."],
  ["LR.LR.L.", "L.RR.LR.", "LRL.RRL.", "L.RLR.RL", "LL.RR.LR"],
]

const endings: List<List<Text>> = [
  ["L...R", "R...L", "R.R.L", "L.R.R", "R.L.R"],
  ["R.R.L", "R..RL", "RR..L", "L.R.R", "R.RRL"],
  ["R.RRL", "RR.RL", "L.RLR", "R..RL", "LLR.R"],
  ["RLR.L", "RRLRL", ".RR.L", "RL.RL", "LR.RR"],
]

// The pitch of a degree of the scale, where 0 is the tonic and 5 is the octave above it.
pub fn Key.pitch(self, degree: Int) -> Int {
  @tonic + 12 * degree.floor_div(5) + @scale[degree.floor_mod(5)]
}

// A left foot is within a fourth of the tonic, and a right foot is an octave above it or more. So
// there's always a fifth between the highest left and the lowest right.
spec fn is_in_register(hit: Hit, key: Key) -> Bool {
  above_tonic = hit.pitch - key.tonic
  if hit.foot == :left { 0 <= above_tonic <= 5 } else { above_tonic >= 12 }
}

pub fn compose(seed: Seed, pace: Pace) -> Route {
  claim result.seed == seed and result.pace == pace
  claim every phrase in result.phrases {
    every hit in phrase.hits { is_in_register(hit, result.key) }
  }

  var rng = random.new(seed)
  key = Key { tonic: 53 + rng.below(5), scale: pick(edit rng, scales) }
  names = District.all.map(district => pick(edit rng, street_names(district)))
  var phrases = List<Phrase>()
  for index, district in District.all {
    invariant every phrase in phrases {
      every hit in phrase.hits { is_in_register(hit, key) }
    }

    for hits in street_tunes(edit rng, district, pace, key) {
      phrases.push(Phrase { district, street: names[index], hits })
    }
  }

  Route { seed, pace, key, phrases }
}

// Every phrase of a street opens with the same bar. A runner who is a beat behind has no time to
// memorize, and needs to know roughly what's coming.
fn street_tunes(edit rng: Rng, district: District, pace: Pace, key: Key) -> List<List<Hit>> {
  claim every hits in result {
    every hit in hits { is_in_register(hit, key) }
  }

  difficulty = Int(pace) + (if district is :tusks | :market { 0 } else { 1 })
  ground = pick(edit rng, grounds(district))
  rhythm = pick(edit rng, openings[difficulty])
  opening = tune(edit rng, rhythm, 0, ground, key)
  answers = rng.sample(endings[difficulty], district.phrases)
  answers.map(answer => opening + tune(edit rng, answer, rhythm.size, :coconuts, key))
}

// The left foot has the scale's three lowest notes and the right has the octave above, so that the
// two can be told apart on a single speaker.
fn tune(edit rng: Rng, rhythm: Str, first_tick: Int, surface: Surface, key: Key) -> List<Hit> {
  claim every hit in result { is_in_register(hit, key) }

  var hits = List<Hit>()
  for index, letter in rhythm.bytes {
    if letter == '.' { continue }
    foot: Foot = if letter == 'L' { :left } else { :right }
    degree = if foot == :left { rng.below(3) } else { 5 + rng.below(4) }
    hits.push(Hit { tick: first_tick + index, foot, surface, pitch: key.pitch(degree) })
  }

  hits
}

table street_names(district: District) -> List<Text> {
  :tusks    => ["Moi Avenue"]
  :market   => ["Mackinnon Market", "Biashara Street", "Digo Road"]
  :old_town => ["Ndia Kuu", "Kibokoni Road", "Old Kilindini Road"]
  :fort     => ["Fort Jesus"]
  :quay     => ["The Old Port"]
}

table grounds(district: District) -> List<Surface> {
  :tusks               => [:stones]
  :market or :old_town => [:stones, :steps]
  :fort                => [:steps]
  :quay                => [:planks]
}

fn pick<T: Copy>(edit rng: Rng, choices: [T]) -> T { choices[rng.below(choices.size)] }

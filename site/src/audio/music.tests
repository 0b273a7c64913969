import ../rules/lead { Cue, Verdict }
import ../rules/pace { Pace }
import ../rules/route { District, Key, Phrase, Seed }
import ../rules/runs { chase_after, run_phrase }
import ./loudness { Meter }
import ./voices { Voice, hertz }

fn times_of(voice: Voice, chase: Chase) -> List<Int> {
  from_cue(chase).filter(note => note.voice == voice).map(note => note.at)
}

test "drums, strings and horns gather street by street" {
  for street, expected in [
    [true, false, false, false],
    [true, true, false, false],
    [true, true, true, false],
    [true; 4],
    [true; 4],
  ] {
    chase = chase_after(List.filled(3 * street, 0))
    expect [Voice.shaker, :bass_drum, :oud, :horn].map(it => times_of(it, chase).size > 0)
      == expected
  }
}

// For each key and district, one phrase that has every hit that any route has there.
fn all_hits(pace: Pace) -> List<(Key, Phrase)> {
  var found = Map<(Key, District), Set<Hit>>()
  for seed in 1..=9999 {
    composed = route.compose(seed, pace)
    for phrase in composed.phrases {
      edit hits = found.get_or_insert((composed.key, phrase.district), Set())
      for hit in phrase.hits { hits.add(hit) }
    }
  }

  found.map((place, hits) => (place.0, Phrase { district: place.1, street: "", hits: hits.keys() }))
}

// The rule is 6 dB. The meter doesn't hear the walls, or the knock before, so it's left one more.
test "every knock of every route is well over the band, at every gap and pace" {
  set_time_limit(120s)
  pace = each(Pace.jog, :run, :sprint)
  var meter = Meter()
  for (key, phrase) in all_hits(pace) {
    for gap in Gap.all {
      round = Round(phrase, pace, gap, pace.ms(16))
      backing = band.accompany(round, key, 0)
      for knock in cart(round) {
        expect meter.decibels([knock], knock.at) - meter.decibels(backing, knock.at) >= 7.0
      }
    }
  }
}

test "the band is louder in each street than in the last, and the cart at each closer gap" {
  set_time_limit(120s)
  pace = each(Pace.jog, :run, :sprint)
  composed = route.compose(each(1, 42, 777), pace)
  var meter = Meter(), bands = List<F64>(), carts = List<F64>()
  for street in 0..5 {
    round = Round(composed.phrases[3 * street], pace, :two_bars, pace.ms(16))
    backing = band.accompany(round, composed.key, 0)
    levels = List.filled_by(pace.ms(16) / 100, i => meter.decibels(backing, round.starts + 100 * i))
    bands.push(10.0 * levels.sum(level => 10.0.pow(level / 10.0)).log10())
  }

  for gap in Gap.all {
    carts.push(meter.decibels(cart(Round(composed.phrases[0], pace, gap, 0)), 0))
  }

  for i in 1..bands.size { expect bands[i] > bands[i - 1] + 0.5 }
  for i in 1..carts.size { expect carts[i] > carts[i - 1] + 0.5 }
}

test "the pulse runs on unbroken from round to round, as the gap closes" {
  var pulse = List<Int>()
  for phrases in 0..8 {
    pulse.append(times_of(:shaker, chase_after(List.filled(phrases, 0))))
  }

  expect pulse == List.filled_by(pulse.size, i => i * 280)
}

test "the bell rings once for each bar of the gap" {
  expect times_of(:bell, chase_after([])) == [560, 840]
  expect times_of(:bell, chase_after([5])).size == 3
  expect times_of(:bell, chase_after([0, 0])).size == 1
}

test "the whistle comes a beat before the runner's turn" {
  expect times_of(:whistle, chase_after([])) == [4 * 2240 - 560]
  expect times_of(:whistle, chase_after([0; 4])) == []
}

test "no two cues sound alike, closer rises and further falls" {
  key = chase_after([]).route.key
  tunes = Cue.all.map(cue => cues.signal(cue, key, :run, 0).map(note => note.pitch))
  expect Set.of(tunes).size == Cue.all.size
  expect tunes[Int(Cue.closer)] == tunes[Int(Cue.closer)].sorted()
  expect tunes[Int(Cue.further)] == tunes[Int(Cue.further)].sorted().reversed()
}

test "the trumpet rises from the fifth to the route's tonic, and is silent before the bell" (
  seed: Seed,
  pace: Pace,
) {
  chase = chase_after([0; 5], seed: seed, pace: pace)
  call = from_cue(chase).filter(note => note.voice == :trumpet)
  expect call.map(note => note.pitch - chase.route.key.tonic) == [19, 24]
  for note in call {
    seconds = note.voice.seconds * hertz(note.voice.root) / hertz(note.pitch)
    expect 1000.0 * seconds < F64(times_of(:bell, chase)[0] - note.at)

    // A step comes from one side.
    expect note.pan == 0
  }
}

test "the trumpet plays its one signal, and nothing for the cart, the band or the endings" {
  for phrases in 0..=14 {
    chase = chase_after(List.filled(phrases, 0))
    expect times_of(:trumpet, chase).size == if 5 <= phrases <= 12 { 2 } else { 0 }
  }

  key = chase_after([]).route.key
  expect Cue.all.filter(cue => cues.signal(cue, key, :run, 0).any(it => it.voice == :trumpet))
    == [:keeping_up]
}

type Misses = Int where 0 <= it <= 3
data Attempt { misses: Misses, is_then_paused: Bool }

fn signal_heard(chase: Chase) -> List<(Voice, Int)> {
  notes = from_cue(chase).filter(note => note.voice is :flute | :cups | :trumpet)
  notes.map(note => (note.voice, note.pitch))
}

test "in any chase, a signal means one thing, and three cups mean that the phrase counted" (
  seed: Seed,
  pace: Pace,
  attempts: [Attempt; 15],
) {
  var chase = chase_after([], seed: seed, pace: pace)
  var meanings = Map<List<(Voice, Int)>, Verdict>()
  for attempt in attempts {
    run_phrase(edit chase, attempt.misses)
    if chase.is_over() { break }
    if attempt.is_then_paused { chase.replay(chase.round.echo_starts()) }
    signal = signal_heard(chase)
    verdict = [Verdict.strong, :strong, :ragged, :stumble][attempt.misses]
    expect meanings.get_or_insert(signal, verdict) == verdict

    if signal.count(((voice, _)) => voice == :cups) == 3 {
      var next = copy chase
      run_phrase(edit next)
      expect next.is_over() or next.round.gap.beats < chase.round.gap.beats
    }
  }
}

test "a catch has every part play the same notes at the same moments" {
  chase = chase_after([0; 14])
  notes = from_cue(chase).filter(note => note.at >= finale.starts(chase))
  tune = notes.filter(note => note.voice == :marimba)
  phrase = chase.round.phrase.hits.map(hit => hit.pitch)
  expect tune.map(note => note.pitch) == phrase + phrase + [chase.route.key.tonic]
  for note in notes {
    is_drum = note.voice is :shaker | :bass_drum | :hand_drum
    expect tune.any(it => it.at == note.at and (is_drum or (it.pitch - note.pitch) % 12 == 0))
  }

  for voice in [Voice.stones, :steps, :shaker, :bass_drum, :hand_drum, :oud, :horn] {
    expect tune.all(it => notes.any(note => note.voice == voice and note.at == it.at))
  }
}

test "only an escape ends in a splash" {
  expect times_of(:splash, chase_after([5; 16])).size == 1
  expect times_of(:splash, chase_after([0; 14])) == []
}

test "a chase lasts from just under two minutes to nearly four and a half" {
  expect finale.ends(chase_after([0; 14], seed: 42, pace: :sprint)) / 1000 == 114
  expect finale.ends(chase_after([5; 16], seed: 42, pace: :jog)) / 1000 == 261
}

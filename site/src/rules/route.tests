test "a seed always gives the same route, and its neighbour gives another" (
  seed: Seed,
  pace: Pace,
) {
  expect compose(seed, pace) == compose(seed, pace)
  expect compose(seed, pace).phrases != compose(seed % 9999 + 1, pace).phrases
}

test "a route runs through four streets to the quay, over every surface" (seed: Seed, pace: Pace) {
  phrases = compose(seed, pace).phrases
  expect phrases.map(it => Int(it.district)) == [0, 0, 0, 1, 1, 1, 2, 2, 2, 3, 3, 3, 4, 4, 4, 4]
  for surface in Surface.all {
    expect phrases.any(phrase => phrase.hits.any(hit => hit.surface == surface))
  }
}

test "a phrase starts on its first beat, and has one hit at a time" (seed: Seed, pace: Pace) {
  for phrase in compose(seed, pace).phrases {
    expect phrase.hits[0].tick == 0
    for i in 1..phrase.hits.size { expect phrase.hits[i - 1].tick < phrase.hits[i].tick }
  }
}

test "every right foot sounds at least a fifth above every left" (seed: Seed, pace: Pace) {
  hits = compose(seed, pace).phrases.flat_map(phrase => phrase.hits)
  highest_left =
    hits.filter(hit => hit.foot == :left).map(hit => hit.pitch).max() else panic("none")
  expect hits.all(hit => hit.foot == :left or hit.pitch >= highest_left + 7)
}

test "degrees wrap round the octave in both directions" {
  key = Key { tonic: 55, scale: [0, 2, 4, 7, 9] }
  expect [-5, -2, 0, 3, 5, 7].map(degree => key.pitch(degree)) == [43, 50, 55, 62, 67, 71]
}

test "every route that can be chosen is fair to run" {
  set_time_limit(120s)
  pace = each(Pace.jog, Pace.run, Pace.sprint)
  for seed in 1..=9999 {
    for phrase in compose(seed, pace).phrases {
      hits = phrase.hits
      for i in 1..hits.size { expect hits[i - 1].tick < hits[i].tick }

      // With both feet in it, a phrase shows what's low and what's high.
      expect hits.any(hit => hit.foot == :left) and hits.any(hit => hit.foot == :right)

      // Running a phrase perfectly is worth less than having it to spare.
      expect 80 * hits.size < 1000
    }
  }
}

import ../rules/lead { Cue }
import ../rules/runs { chase_after }
import ./voices { Voice }

fn times_of(voice: Voice, chase: Chase) -> List<Int> {
  from_cue(chase).filter(note => note.voice == voice).map(note => note.at)
}

test "drums, strings and horns gather street by street" {
  for street, expected in [
    [true, false, false, false],
    [true, true, false, false],
    [true, true, true, false],
    [true; 4],
    [true; 4],
  ] {
    chase = chase_after(List.filled(3 * street, 0))
    expect [Voice.shaker, :bass_drum, :oud, :horn].map(it => times_of(it, chase).size > 0)
      == expected
  }
}

test "the pulse runs on unbroken from round to round, as the gap closes" {
  var pulse = List<Int>()
  for phrases in 0..8 {
    pulse.append(times_of(:shaker, chase_after(List.filled(phrases, 0))))
  }

  expect pulse == List.filled_by(pulse.size, i => i * 280)
}

test "the bell rings once for each bar of the gap" {
  expect times_of(:bell, chase_after([])) == [560, 840]
  expect times_of(:bell, chase_after([5])).size == 3
  expect times_of(:bell, chase_after([0, 0])).size == 1
}

test "the whistle comes a beat before the runner's turn" {
  expect times_of(:whistle, chase_after([])) == [4 * 2240 - 560]
  expect times_of(:whistle, chase_after([0; 4])) == []
}

test "no two cues sound alike, closer rises and further falls" {
  key = chase_after([]).route.key
  tunes = Cue.all.map(cue => cues.signal(cue, key, :run, 0).map(note => note.pitch))
  expect Set.of(tunes).size == Cue.all.size
  expect tunes[Int(Cue.closer)] == tunes[Int(Cue.closer)].sorted()
  expect tunes[Int(Cue.further)] == tunes[Int(Cue.further)].sorted().reversed()
}

test "a catch has every part play the same notes at the same moments" {
  chase = chase_after([0; 14])
  notes = from_cue(chase).filter(note => note.at >= finale.starts(chase))
  tune = notes.filter(note => note.voice == :marimba)
  phrase = chase.round.phrase.hits.map(hit => hit.pitch)
  expect tune.map(note => note.pitch) == phrase + phrase + [chase.route.key.tonic]
  for note in notes {
    is_drum = note.voice is :shaker | :bass_drum | :hand_drum
    expect tune.any(it => it.at == note.at and (is_drum or (it.pitch - note.pitch) % 12 == 0))
  }

  for voice in [Voice.stones, :steps, :shaker, :bass_drum, :hand_drum, :oud, :horn] {
    expect tune.all(it => notes.any(note => note.voice == voice and note.at == it.at))
  }
}

test "only an escape ends in a splash" {
  expect times_of(:splash, chase_after([5; 16])).size == 1
  expect times_of(:splash, chase_after([0; 14])) == []
}

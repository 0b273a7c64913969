// Turns a chase into notes. A round's music is sent to the speaker whole, as soon as the round is
// lined up, so a page that stalls afterward can't drop any of it.
import ../rules/chase { Chase }
import ../rules/lead { Gap }
import ../rules/pace { beat_ticks }
import ../rules/round { Round, true_length }
import ../rules/route { Hit }
import ./band
import ./cues
import ./finale
import ./note { Note, cart_strike, voice_of }

// The cart sounds a step loudly, on its own note and well to its own side, in the phrase's rhythm
// and exactly one gap before it's due.
pub spec fn is_call_for(note: Note, hit: Hit, round: Round) -> Bool {
  note.voice == voice_of(hit.surface)
    and note.pitch == hit.pitch
    and note.volume >= 70
    and (if hit.foot == :left { note.pan <= -50 } else { note.pan >= 50 })
    and note.at + true_length(round.gap, round.pace) == round.true_time(hit)
}

// Everything from the chase's latest cue up to its next.
pub fn from_cue(chase: Chase) -> List<Note> {
  // Each step that's owed is first sounded by the cart, after the cue.
  claim chase.is_over() or every hit in chase.round.phrase.hits {
    any note in result { is_call_for(note, hit, chase.round) and chase.cued < note.at }
  }

  // The cue is always sounded, with the whole of its own signal.
  claim any note in result {
    note.at == chase.cued and note.voice is :flute | :cups | :trumpet and note.volume >= 40
  }

  claim every note in cues.signal(chase.cue, chase.route.key, chase.route.pace, chase.cued) {
    result.has(note)
  }

  (key, pace) = (chase.route.key, chase.route.pace)
  signal = cues.signal(chase.cue, key, pace, chase.cued)
  match chase.cue {
    :caught => signal + finale.unison(chase)
    :escaped => signal + finale.splash(chase)
    else => cart(chase.round)
      + signal
      + cues.bell(chase.round.gap, key, pace, chase.cued)
      + whistle(chase.round)
      + band.accompany(chase.round, key, chase.cued)
  }
}

table cart_volume(gap: Gap) -> Int {
  :three_bars => 70
  :two_bars   => 80
  :one_bar    => 90
  :one_beat   => 100
}

fn cart(round: Round) -> List<Note> {
  claim result.size == round.phrase.hits.size
  claim every hit in round.phrase.hits {
    any note in result { is_call_for(note, hit, round) and round.starts <= note.at }
  }

  round.phrase.hits.map(hit => cart_strike(hit, round.sounded(hit), cart_volume(round.gap)))
}

// A whistle brings the runner in, a beat ahead. At a beat's distance the cart does that itself.
fn whistle(round: Round) -> List<Note> {
  if round.gap == :one_beat { return [] }
  [Note { at: round.echo_starts() - round.pace.ms(beat_ticks), voice: :whistle, volume: 40 }]
}

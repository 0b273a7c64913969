// Turns a chase into notes. A round's music is sent to the speaker whole, as soon as the round is
// lined up, so a page that stalls afterward can't drop any of it.
import ../rules/chase { Chase }
import ../rules/lead { Gap }
import ../rules/pace { beat_ticks }
import ../rules/round { Round, true_length }
import ../rules/route { Hit }
import ./band
import ./cues
import ./finale
import ./note { Note, cart_strike, footstep, voice_of }

// The cart sounds a step loudly, on its own note and well to its own side, in the phrase's rhythm
// and exactly one gap before it's due.
pub spec fn is_call_for(note: Note, hit: Hit, round: Round) -> Bool {
  note.voice == voice_of(hit.surface)
    and note.pitch == hit.pitch
    and note.volume >= 70
    and (if hit.foot == :left { note.pan <= -50 } else { note.pan >= 50 })
    and note.at + true_length(round.gap, round.pace) == round.true_time(hit)
}

spec fn is_knock(note: Note) -> Bool { note.voice is :stones | :steps | :planks | :coconuts }
spec fn is_signal(note: Note) -> Bool { note.voice is :flute | :cups | :trumpet }
spec fn is_ring(note: Note) -> Bool { note.voice == :bell }

// Everything from the chase's latest cue up to its next.
pub fn from_cue(chase: Chase) -> List<Note> {
  // Each step that's owed is first sounded by the cart, after the cue.
  claim chase.is_over() or every hit in chase.round.phrase.hits {
    any note in result { is_call_for(note, hit, chase.round) and chase.cued < note.at }
  }

  // The cue is always sounded, with the whole of its own signal.
  claim any note in result {
    note.at == chase.cued and note.voice is :flute | :cups | :trumpet and note.volume >= 40
  }

  spec own_signal = cues.signal(chase.cue, chase.route.key, chase.route.pace, chase.cued)
  claim every note in own_signal { result.has(note) }

  // Until the ending, nothing else can be taken for the cart, the signal or the bell, and the bell
  // rings the gap by which the steps are judged.
  claim chase.is_over() or result.filter(is_knock).size == chase.round.phrase.hits.size
  claim chase.is_over() or result.filter(is_signal) == own_signal
  claim chase.is_over() or cues.gap_rung(result.filter(is_ring)) == chase.round.gap

  // The whole cue has been struck a beat before the cart starts.
  claim chase.is_over() or every note in result {
    if is_signal(note) or is_ring(note) {
      chase.cued <= note.at <= chase.round.starts - 2 * chase.route.pace.tick_ms
    }
  }

  (key, pace) = (chase.route.key, chase.route.pace)
  signal = cues.signal(chase.cue, key, pace, chase.cued)
  if chase.cue == :caught { return signal + finale.unison(chase) }
  if chase.cue == :escaped { return signal + finale.splash(chase) }

  knocks = cart(chase.round)
  rings = cues.bell(chase.round.gap, key, pace, chase.cued)
  backing = whistle(chase.round) + band.accompany(chase.round, key, chase.cued)
  proof parts_are_distinct(knocks, signal, rings, backing)
  knocks + signal + rings + backing
}

// Each part can be picked out of the music by its instruments.
proof fn parts_are_distinct(knocks: [Note], signal: [Note], rings: [Note], backing: [Note]) {
  require knocks.all(is_knock) and signal.all(is_signal) and rings.all(is_ring)
  require every note in backing { not (is_knock(note) or is_signal(note) or is_ring(note)) }

  spec music = knocks + signal + rings + backing
  claim music.filter(is_knock) == knocks
  claim music.filter(is_signal) == signal
  claim music.filter(is_ring) == rings

  filter_all(signal, is_signal)
  filter_none(knocks, is_signal)
  filter_none(rings, is_signal)
  filter_none(backing, is_signal)
  filter_all(rings, is_ring)
  filter_none(knocks, is_ring)
  filter_none(signal, is_ring)
  filter_none(backing, is_ring)
}

table cart_volume(gap: Gap) -> Int {
  :three_bars => 80
  :two_bars   => 90
  :one_bar    => 100
  :one_beat   => 110
}

fn cart(round: Round) -> List<Note> {
  claim result.size == round.phrase.hits.size and result.all(is_knock)
  claim every hit in round.phrase.hits {
    any note in result { is_call_for(note, hit, round) and round.starts <= note.at }
  }

  round.phrase.hits.map(hit => cart_strike(hit, round.sounded(hit), cart_volume(round.gap)))
}

// A whistle brings the runner in, a beat ahead. At a beat's distance the cart does that itself.
fn whistle(round: Round) -> List<Note> {
  claim result.size == if round.gap == :one_beat { 0 } else { 1 }
  claim every note in result {
    note.at + true_length(:one_beat, round.pace)
      == round.starts + true_length(round.gap, round.pace)
  }

  if round.gap == :one_beat { return [] }
  [Note { at: round.echo_starts() - round.pace.ms(beat_ticks), voice: :whistle, volume: 40 }]
}

// What a runner would sound who landed every step dead on time.
pub fn faultless_echo(round: Round) -> List<Note> {
  round.phrase.hits.flat_map(hit => {
    footstep(hit.foot, :landed(hit, 0)).map(note => Note { ..note, at: round.due(hit) })
  })
}

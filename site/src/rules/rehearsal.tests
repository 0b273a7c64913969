import ../audio/music
import ../audio/note { Note }
import ./pace { Pace }
import ./route { Seed, compose }
import ./runs { chase_after }

fn place(rehearsal: Rehearsal) -> (Int, Gap) { (rehearsal.index, rehearsal.gap()) }

test "a chase leaves its earliest worst phrase to rehearse, at the gap that it was run at" {
  expect place(Rehearsal.after(chase_after([]))) == (0, :two_bars)
  expect place(Rehearsal.after(chase_after([0, 0, 0]))) == (0, :two_bars)
  expect place(Rehearsal.after(chase_after([0, 0, 2, 3, 3]))) == (3, :one_bar)
  expect place(Rehearsal.after(chase_after([3, 4]))) == (1, :three_bars)
  expect place(Rehearsal.after(chase_after([0; 13] + [1]))) == (13, :one_beat)
}

test "a phrase that's still under way isn't the worst" {
  var chase = chase_after([0, 1])
  for _ in 0..5 { _ = chase.tap(:left, chase.round.echo_starts() + 140) }
  expect place(Rehearsal.after(chase)) == (1, :two_bars)
}

test "the phrases and the gaps wrap round, each leaving the other as it was" {
  first = Rehearsal(compose(42, :run), 0, :one_bar)
  expect place(first.moved(1)) == (1, :one_bar) and place(first.moved(-1)) == (15, :one_bar)
  expect first.moved(-1).moved(1) == first
  expect place(first.moved(1).closer()) == (1, :one_beat)
  expect place(first.closer().closer()) == (0, :three_bars)
}

// The music from the cart's first knock onward.
fn phrase_music(chase: Chase) -> List<Note> {
  notes = music.from_cue(chase).filter(note => note.at >= chase.round.starts)
  notes.map(note => Note { ..note, at: note.at - chase.round.starts })
}

type Misses = Int where 0 <= it <= 3
type Story = List<Misses> where it.size <= 13
type Offset = Int where -500 <= it <= 500

test "a try is sounded and judged as its phrase is, wherever a chase has got to" (
  seed: Seed,
  pace: Pace,
  story: Story,
  earliest: u32,
  taps: List<(Foot, u8, Offset)>,
) {
  var chase = chase_after(story, seed, pace)
  var rehearsal = Rehearsal(chase.route, story.size, chase.round.gap)
  for _ in 0..2 {
    rehearsal.begin(earliest)
    expect phrase_music(rehearsal.chase) == phrase_music(chase)
    for (foot, tick, offset) in taps {
      time = pace.ms(Int(tick) % 16) + offset
      expect rehearsal.tap(foot, rehearsal.chase.round.echo_starts() + time)
        == chase.tap(foot, chase.round.echo_starts() + time)
    }

    expect rehearsal.chase.round.slips() == chase.round.slips() and rehearsal.taps.size == taps.size
    chase.replay(0)
  }
}

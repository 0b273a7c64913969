// A speaker that tests can listen to, and its clock.
import test_tabs { wait }
import ./audio/note { Note }
import ./audio/speaker { Speaker }
import ./audio/voices { Voice }
import ./rules/hearing { Clocks }

// The music's clock differs from the page's, so that code which mixes them up fails.
const music_ahead_ms = 5000

// How a test stops the fake speaker's sound. The browser reports a cut, but not a freeze.
pub port SoundCard {
  cut()
  freeze()
  restore()
}

// `busy` is how long after an event the page gets round to reading the clocks. The music
// plays `speed` times too fast, so that a test which takes no steps can get to its end quickly.
// Its clock stands still while the sound is stopped. Times are by the page's clock.
pub shared type FakeSpeaker {
  latency: Int,
  busy: Int,
  speed: Int,
  opened: Moment,
  stopped_at: Int? = none,
  silent_ms: Int = 0,
  stops: Int = 0,
}

pub fn FakeSpeaker.new(latency: Int = 0, busy: Int = 0, speed: Int = 1) -> FakeSpeaker {
  FakeSpeaker { latency, busy, speed, opened: Clock.now() }
}

fn FakeSpeaker.page_time(self) -> Int { (Clock.now() - @opened).ms() + @busy }

pub FakeSpeaker is Speaker {
  fn wake(self) {}
  fn play(self, _notes: [Note]) {}
  fn hush(self) {}
  fn set_muted(self, _is_muted: Bool) {}
  fn say(self, _words: Str) {}

  fn clocks(self) -> Clocks? {
    page_time = @page_time()
    played_ms = (@stopped_at else page_time) - @silent_ms
    Clocks {
      sent: @speed * played_ms + music_ahead_ms,
      latency: @latency,
      page_time,
      stops: @stops,
    }
  }
}

pub FakeSpeaker is SoundCard {
  fn cut(edit self) {
    @stopped_at = @page_time()
    @stops += 1
  }

  fn freeze(edit self) { @stopped_at = @page_time() }

  fn restore(edit self) {
    stopped_at = @stopped_at.take() else panic("the sound wasn't stopped")
    @silent_ms += @page_time() - stopped_at
  }
}

pub fn music_time() -> Int {
  Speaker.clocks()?.sent else panic("the speaker has no clock")
}

pub fn wait_until(time: Int) { wait(Duration.from_ms(max(0, time - music_time()))) }

// The fake's clock can lag during a wait, so the page needs one more frame to see the new time.
pub fn listen_until(time: Int) {
  wait_until(time)
  wait(250ms)
}

// The fake's clocks lag during a wait, so this takes a frame's time at most with each.
pub fn let_pass(ms: Int) {
  for gone in 0..ms by 250 { wait(Duration.from_ms(min(250, ms - gone))) }
}

// Waits for the next frame, which is held up for `ms` between its start and its look at the clocks.
pub fn stall_a_frame(ms: Int) {
  now = Speaker.clocks() else panic("the speaker has no clock")
  Speaker.clocks.answer_next(Clocks { ..now, sent: now.sent + ms, page_time: now.page_time + ms })
  wait(250ms)
}

// How many calls of each kind the speaker has had.
pub data Sent { hushes: Int = 0, plays: Int = 0, says: Int = 0 }

pub fn sent_so_far() -> Sent {
  Sent {
    hushes: Speaker.hush.calls.size,
    plays: Speaker.play.calls.size,
    says: Speaker.say.calls.size,
  }
}

pub fn is_speaker_muted() -> Bool { Speaker.set_muted.calls.last()?.args.is_muted else false }
pub fn last_said() -> Text { Speaker.say.calls.last()?.args.words else "" }

pub fn said_since(count: Int) -> List<Text> {
  Speaker.say.calls[count..].map(call => call.args.words)
}

pub fn last_played() -> List<Note> { Speaker.play.calls.last()?.args.notes else [] }

// The latest stretch of music, as opposed to a footstep.
pub fn last_music() -> List<Note> {
  Speaker.play.calls.last_where(call => call.args.notes.size > 2)?.args.notes else []
}

pub fn from_zero(notes: [Note]) -> List<Note> {
  notes.map(note => Note { ..note, at: note.at - notes[0].at })
}

pub fn cart_strikes() -> List<Note> {
  last_music().filter(note => note.voice is :stones | :steps | :planks | :coconuts)
}

// The voices and pitches of the signal that opened the latest stretch of music.
pub fn last_signal() -> List<(Voice, Int)> {
  notes = last_music().filter(note => note.voice is :flute | :cups | :trumpet)
  notes.map(note => (note.voice, note.pitch))
}

// The shaker gives the tempo, and the bell gives the gap.
pub fn gap_by_ear() -> Int {
  music = last_music()
  pulse = music.filter(note => note.voice == :shaker)
  beat = 2 * (pulse[1].at - pulse[0].at)
  rings = music.filter(note => note.voice == :bell)
  is_flutter = rings.size > 1 and rings[1].at - rings[0].at < 100
  if is_flutter { beat } else { 4 * beat * rings.size }
}

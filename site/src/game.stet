// The chase that's under way, and the steps that tie its rules to the speaker.
import ./audio/music
import ./audio/note
import ./audio/speaker { Speaker }
import ./rules/chase { Chase }
import ./rules/route { Foot }
import ./scene/camera { Camera }
import ./words

pub type Stage = menu | running

pub var stage = Stage.menu
pub var chase = Chase(route.compose(7, :run), 0)

// The picture follows the music that's being heard, and not what's being sent.
pub var shot = Camera {}
pub var announcement = ""

fn announce(words: Str) {
  @announcement = words
  Speaker.say(words)
}

pub fn start() {
  Speaker.wake()
  clocks = Speaker.clocks() else return
  @chase = Chase(route.compose(7, :run), clocks.earliest())
  @shot = Camera { time: clocks.heard_at(clocks.page_time, 0) }
  @stage = :running
  sound_cue()
}

fn sound_cue() {
  Speaker.play(music.from_cue(@chase))
  announce(words.for_cue(@chase))
}

// `stamp` is when the key went down, which on a busy page is earlier than now.
pub fn step(foot: Foot, stamp: F64) {
  clocks = Speaker.clocks() else return
  footfall = @chase.tap(foot, clocks.heard_at(stamp.round().to_int_clamped(), 0))
  Speaker.play(note.footstep(foot, footfall))
}

task follow_music {
  run while @stage == :running

  loop {
    _ = await Window.next_frame()
    clocks = Speaker.clocks() else continue
    heard = clocks.heard_at(clocks.page_time, 0)
    if @chase.advance(heard, clocks.earliest()) { sound_cue() }
    @shot.follow(@chase, heard)
  }
}

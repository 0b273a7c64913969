// The chase that's under way, and the steps that tie its rules to the speaker.
import ./audio/music
import ./audio/note
import ./audio/speaker { Speaker }
import ./guide
import ./rules/chase { Chase }
import ./rules/hearing { Clocks }
import ./rules/route { Foot, Hit }
import ./scene/camera { Camera }
import ./settings
import ./words

pub type Stage = menu | running

pub var stage = Stage.menu
pub var chase = new_chase(0)

// The picture follows the music that's being heard, and not what's being sent.
pub var shot = Camera {}

fn new_chase(earliest: Int) -> Chase {
  Chase(route.compose(settings.seed, settings.pace), earliest)
}

fn heard_now(clocks: Clocks) -> Int { clocks.heard_at(clocks.page_time, 0) }

// Gets the speaker ready for something new, or says that there's no sound to be had.
fn quiet_speaker() -> Clocks? {
  Speaker.wake()
  Speaker.hush()
  clocks = Speaker.clocks()
  if clocks is none {
    guide.announce("This browser can't make sound, and the game needs it.")
  }

  clocks
}

pub fn start() {
  clocks = quiet_speaker() else return
  @chase = new_chase(clocks.earliest())
  @shot = Camera { time: heard_now(clocks) }
  @stage = :running
  sound_cue()
}

fn sound_cue() {
  Speaker.play(music.from_cue(@chase))
  guide.announce(words.for_cue(@chase))
}

// `stamp` is when the key went down, which on a busy page is earlier than now.
pub fn step(foot: Foot, stamp: F64) {
  Speaker.wake()
  clocks = Speaker.clocks() else return
  pressed = stamp.round().to_int_clamped()
  match @stage {
    :running => run_on(foot, clocks.heard_at(pressed, 0))
    else => try_out(foot)
  }
}

fn run_on(foot: Foot, heard: Int) {
  footfall = @chase.tap(foot, heard)
  Speaker.play(note.footstep(foot, footfall))
}

// Outside a chase, each key plays the sort of note that it answers.
fn try_out(foot: Foot) {
  hit = Hit { tick: 0, foot, surface: :coconuts, pitch: if foot == :left { 55 } else { 69 } }
  Speaker.play([note.cart_strike(hit, 0, 80)])
}

task follow_music {
  run while @stage == :running

  loop {
    _ = await Window.next_frame()
    clocks = Speaker.clocks() else continue
    heard = heard_now(clocks)
    if @chase.advance(heard, clocks.earliest()) { sound_cue() }
    @shot.follow(@chase, heard)
  }
}

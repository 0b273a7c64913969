// The chase that's under way, and the steps that tie its rules to the speaker.
import ./audio/finale
import ./audio/music
import ./audio/note { Note }
import ./audio/speaker { Speaker }
import ./guide
import ./measuring
import ./pads
import ./rehearsing
import ./rules/chase { Chase }
import ./rules/hearing { Clocks }
import ./rules/round { Footfall }
import ./rules/route { Foot, Hit }
import ./rules/watch { Sound }
import ./scene/camera { Camera }
import ./screen
import ./settings
import ./watching
import ./words

pub var chase = new_chase(0)

// The score that the chase had to beat, as it was when the chase ended.
pub var best_before = 0

// The picture follows the music that's being heard, and not what's being sent.
pub var shot = Camera {}

fn new_chase(earliest: Int) -> Chase {
  claim result.round.gap == :two_bars

  Chase(route.compose(settings.seed, settings.pace), earliest)
}

pub fn heard_now(clocks: Clocks) -> Int { clocks.heard_at(clocks.page_time, settings.extra_delay) }

// Gets the speaker ready for something new, or says that there's no sound to be had.
pub fn quiet_speaker() -> Clocks? {
  Speaker.wake()
  Speaker.hush()
  clocks = Speaker.clocks() else {
    guide.announce("This browser can't make sound, and the game needs it.")
    return none
  }

  watching.start(clocks)
  clocks
}

pub fn start() {
  claim Speaker.clocks called
  claim after Speaker.clocks() returned some(_) { sound_cue called }

  clocks = quiet_speaker() else return
  @chase = new_chase(clocks.earliest())
  @shot = Camera { time: heard_now(clocks) }
  screen.enter(:running)
  sound_cue()
  guide.announce(words.for_cue(@chase))
}

// During the ending there's nothing to come back to, so this skips to the results.
pub fn pause(news: Str = "Paused.") {
  // The chase doesn't go on in silence.
  claim screen.enter(:paused) called or screen.enter(:finished) called

  Speaker.hush()
  if @chase.is_over() { return finish() }
  screen.enter(:paused)
  guide.announce("{news} Space takes this phrase again, and Escape gives up.")
}

pub fn resume() {
  claim Speaker.clocks called
  claim after Speaker.clocks() returned some(_) { Chase.replay called }
  claim after Chase.replay(_, _) returned _ { music.from_cue called }
  claim after music.from_cue(_) returned notes { Speaker.play(notes) called }

  clocks = quiet_speaker() else return
  @chase.replay(clocks.earliest())
  @shot.time = heard_now(clocks)
  screen.enter(:running)
  Speaker.play(music.from_cue(@chase))
  guide.announce("{@chase.lead.gap.words} behind. Listen.")
}

pub fn leave_chase() {
  @chase = new_chase(0)
  @shot = Camera {}
}

pub fn show_menu() {
  claim screen.enter(:menu) called

  Speaker.hush()
  leave_chase()
  screen.enter(:menu)
  guide.announce("Back at the Tusks. Press Space to run.")
}

pub fn show_delay() {
  screen.enter(:delay(if screen.stage.is_rehearsal() { :rehearsal } else { :menu }))
  guide.announce("Press Space, then tap F once with each of the twelve knocks. Escape goes back.")
}

pub fn measure_delay() {
  if quiet_speaker() is some(clocks) { measuring.start(clocks) }
}

fn sound_cue() {
  claim music.from_cue called
  claim after music.from_cue(_) returned notes { Speaker.play(notes) called }

  Speaker.play(music.from_cue(@chase))
}

fn keep_score() {
  @best_before = settings.best_at(@chase.route.pace)
  settings.record_score(@chase.route.pace, @chase.score())
  guide.hold_warning_for_results()
}

fn finish() {
  @shot.follow(@chase, finale.ends(@chase))
  screen.enter(:finished)
  tally = words.tally(@chase, @best_before)
  guide.announce_results("{tally} Space runs again, R rehearses, and Escape goes back.")
}

// `stamp` is when the key went down, which on a busy page is earlier than now.
pub fn step(foot: Foot, stamp: F64) {
  // The chase gets this foot, at the key's own time.
  claim before Chase.tap(_, stepped, heard) {
    stepped == foot and Clocks.heard_at(_, stamp.round().to_int_clamped(), _) returned heard
  }

  if screen.stage == :showing { return }
  Speaker.wake()
  clocks = Speaker.clocks() else return
  pressed = stamp.round().to_int_clamped()
  footfall = match screen.stage {
    :running => run_on(foot, clocks.heard_at(pressed, settings.extra_delay))
    :trying => rehearsing.step(foot, clocks.heard_at(pressed, settings.extra_delay))
    :delay(_) => {
      measuring.tap(clocks, pressed)
      Footfall.free
    }
    else => try_out(foot)
  }

  pads.show_flash(foot, footfall)
}

fn run_on(foot: Foot, heard: Int) -> Footfall {
  footfall = @chase.tap(foot, heard)
  sound_step(note.footstep(foot, footfall))
  footfall
}

// Outside a chase, each key plays the sort of note that it answers.
fn try_out(foot: Foot) -> Footfall {
  hit = Hit { tick: 0, foot, surface: :coconuts, pitch: if foot == :left { 55 } else { 69 } }
  sound_step([note.cart_strike(hit, 0, 80)])
  :free
}

// A muted step isn't sent at all, or it could still be ringing when the sound came back.
fn sound_step(notes: [Note]) {
  claim before Speaker.play(_) { not settings.is_muted }

  if not settings.is_muted { Speaker.play(notes) }
}

// Returns whether the phrase has been judged.
pub fn advance(sound: Sound, heard: Int, earliest: Int) -> Bool {
  // No phrase is judged while the player may be hearing silence.
  claim before Chase.advance(_, _, _) { sound == :playing }

  // No phrase is lined up without its music.
  claim after Chase.advance(_, _, _) returned true { sound_cue called }

  is_judged = sound == :playing and @chase.advance(heard, earliest)
  if is_judged { sound_cue() }
  is_judged
}

task follow_music {
  run while screen.stage == :running

  loop {
    // This goes by when the frame began, since any taps after that have yet to be handled.
    began = await Window.next_frame()
    clocks = Speaker.clocks() else continue
    sound = watching.look(clocks)
    if sound == :cut { return pause(news: "The sound stopped.") }

    heard = clocks.heard_at(began.round().to_int_clamped(), settings.extra_delay)
    if advance(sound, heard, clocks.earliest()) {
      guide.announce(words.for_cue(@chase))
      if @chase.is_over() { keep_score() }
    }

    @shot.follow(@chase, heard)
    if @chase.is_over() and heard >= finale.ends(@chase) { return finish() }
  }
}

// Keys go to another window once this one loses the focus, so the cart has to wait.
task pause_when_away {
  run while screen.stage == :running

  await Window.wait_for(["blur", "visibilitychange"])
  pause()
}

// The chase that's under way, and the steps that tie its rules to the speaker.
import ./audio/finale
import ./audio/music
import ./audio/speaker { Speaker }
import ./guide
import ./listening
import ./rules/chase { Chase }
import ./rules/round { Footfall }
import ./rules/route { Foot }
import ./rules/watch { Sound }
import ./scene/camera { Camera }
import ./screen
import ./settings
import ./words

pub var chase = new_chase(0)

// The score that the chase had to beat, as it was when the chase ended.
var best_before = 0

// The picture follows the music that's being heard, and not what's being sent.
pub var shot = Camera {}

fn new_chase(earliest: Int) -> Chase {
  claim result.round.gap == :two_bars

  Chase(route.compose(settings.seed, settings.pace), earliest)
}

pub fn start() {
  claim Speaker.clocks called
  claim after Speaker.clocks() returned some(_) { sound_cue called }

  clocks = listening.ready_speaker() else return
  @chase = new_chase(clocks.earliest())
  @shot = Camera { time: listening.heard_now(clocks) }
  screen.enter(:running)
  sound_cue()
  guide.announce(words.for_cue(@chase))
}

// During the ending there's nothing to come back to, so this skips to the results.
pub fn pause(is_cut: Bool = false) {
  // The chase doesn't go on in silence.
  claim screen.enter(:paused) called or screen.enter(:finished) called

  Speaker.hush()
  if @chase.is_over() { return finish() }
  screen.enter(:paused)
  guide.announce(words.paused(is_cut))
}

pub fn resume() {
  claim Speaker.clocks called
  claim after Speaker.clocks() returned some(_) { Chase.replay called }
  claim after Chase.replay(_, _) returned _ { music.from_cue called }
  claim after music.from_cue(_) returned notes { Speaker.play(notes) called }

  clocks = listening.ready_speaker() else return
  @chase.replay(clocks.earliest())
  @shot.time = listening.heard_now(clocks)
  screen.enter(:running)
  Speaker.play(music.from_cue(@chase))
  guide.announce(words.resumed(@chase))
}

pub fn leave() {
  @chase = new_chase(0)
  @shot = Camera {}
}

fn sound_cue() {
  claim music.from_cue called
  claim after music.from_cue(_) returned notes { Speaker.play(notes) called }

  Speaker.play(music.from_cue(@chase))
}

fn keep_score() {
  @best_before = settings.best_at(@chase.route.pace)
  settings.record_score(@chase.route.pace, @chase.score())
  guide.hold_warning_for_results()
}

fn finish() {
  @shot.follow(@chase, finale.ends(@chase))
  screen.enter(:finished)
  guide.announce_results(words.results(@chase, @best_before))
}

pub fn tap(foot: Foot, heard: Int) -> Footfall { @chase.tap(foot, heard) }

// Returns whether the phrase has been judged.
pub fn advance(sound: Sound, heard: Int, earliest: Int) -> Bool {
  // No phrase is judged while the player may be hearing silence.
  claim before Chase.advance(_, _, _) { sound == :playing }

  // No phrase is lined up without its music.
  claim after Chase.advance(_, _, _) returned true { sound_cue called }

  is_judged = sound == :playing and @chase.advance(heard, earliest)
  if is_judged { sound_cue() }
  is_judged
}

// Keeps up with what the player has heard, once a frame.
pub fn follow(sound: Sound, heard: Int, earliest: Int) {
  if advance(sound, heard, earliest) {
    guide.announce(words.for_cue(@chase))
    if @chase.is_over() { keep_score() }
  }

  @shot.follow(@chase, heard)
  if @chase.is_over() and heard >= finale.ends(@chase) { finish() }
}

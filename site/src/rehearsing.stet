// The rehearsal that's under way, and the steps that tie its rules to the speaker.
import ./audio/cues
import ./audio/music
import ./audio/speaker { Speaker }
import ./chasing
import ./guide
import ./listening
import ./rules/chase { Chase }
import ./rules/rehearsal { Rehearsal }
import ./rules/round { Footfall }
import ./rules/route { Foot }
import ./rules/watch { Sound }
import ./scene/camera { Camera }
import ./screen
import ./settings
import ./stage { Stage }
import ./words

pub var current = from_the_top()
pub var shot = Camera {}

fn from_the_top() -> Rehearsal { Rehearsal(route.compose(settings.seed, settings.pace)) }

pub fn open() {
  take_up(if screen.stage == :menu { from_the_top() } else { Rehearsal.after(chasing.chase) })
  chasing.leave()
  screen.enter(:rehearsing)
  guide.announce(words.rehearsal_opened(@current))
}

fn take_up(take chosen: Rehearsal) {
  @shot = Camera.before(chosen.chase.round, 0)
  @current = chosen
}

pub fn change(take chosen: Rehearsal) {
  take_up(chosen)
  guide.announce(words.for_rehearsal(@current))
}

// Comes back from the delay's screen, where a sound check may be under way.
pub fn come_back() {
  claim screen.enter(:rehearsing) called

  Speaker.hush()
  screen.enter(:rehearsing)
  guide.announce(words.back_at_phrase(@current))
}

pub fn try_phrase() {
  if begin(:trying) { guide.announce(words.set_off) }
}

pub fn show_phrase() {
  if not begin(:showing) { return }
  Speaker.play(music.faultless_echo(@current.chase.round))
  guide.announce(words.showing_begun)
}

// Returns whether there's any sound to be had.
pub fn begin(stage: Stage) -> Bool {
  // No try is lined up without its music.
  claim after Chase.replay(_, _) returned _ { music.from_cue called }
  claim after music.from_cue(_) returned notes { Speaker.play(notes) called }

  clocks = listening.ready_speaker() else return false
  @current.begin(clocks.earliest())
  @shot = Camera.before(@current.chase.round, listening.heard_now(clocks))
  screen.enter(stage)
  Speaker.play(music.from_cue(@current.chase))
  true
}

pub fn tap(foot: Foot, heard: Int) -> Footfall { @current.tap(foot, heard) }

pub fn stop(is_cut: Bool = false) {
  // A try doesn't go on in silence.
  claim screen.enter(:rehearsing) called

  Speaker.hush()
  screen.enter(:rehearsing)
  guide.announce(words.try_stopped(is_cut))
}

fn give_verdict(earliest: Int) {
  tip = @current.judge()
  round = @current.chase.round
  cued = max(round.ends(), earliest)
  Speaker.play(cues.for_verdict(round.verdict(), @current.route.key, round.pace, cued))
  guide.announce(words.try_judged(round.verdict(), tip, round.pace))
}

// Keeps up with what the player has heard, once a frame, until the runner's two bars are over. The
// coach listens for longer than a chase does, so the verdict can't come as soon as a chase's.
pub fn follow(sound: Sound, heard: Int, earliest: Int) {
  // No try is judged while the player may be hearing silence.
  claim before Rehearsal.judge(_) { sound == :playing }

  @shot.follow(@current.chase, heard)
  if sound != :playing or heard < @current.chase.round.ends() { return }
  if screen.stage == :trying { give_verdict(earliest) } else { guide.announce(words.ready_to_try) }
  screen.enter(:rehearsing)
}

import ./audio/speaker { Speaker }
import ./audio/web_speaker { WebSpeaker }
import ./chasing
import ./controls
import ./entries
import ./guide
import ./measuring
import ./muting
import ./pads
import ./panels/delay { Delay, DelayTitle }
import ./panels/help { Help }
import ./panels/menu { Menu, Title }
import ./panels/options { Options }
import ./panels/rehearsal { BetweenTries, Rehearsed, Trying }
import ./panels/results { Outcome, Results }
import ./panels/running { Figures, Paused, Running }
import ./rehearsing
import ./rules/chase { Chase }
import ./rules/hearing { Clocks }
import ./scene/scene { Scene }
import ./screen
import ./settings

with Speaker = WebSpeaker {}

// No handler judges a tap or a phrase by a raw clock, or lines up music at a time of its own.
claim before Chase.tap(_, _, heard) { Clocks.heard_at returned heard }

claim before Chase.advance(_, heard, earliest) {
  Clocks.heard_at returned heard and Clocks.earliest returned earliest
}

claim before Chase.replay(_, earliest) { Clocks.earliest returned earliest }

// These are the callers that go on to play the new round's music.
claim never uses Chase.advance except [chasing.advance]
claim never uses Chase.replay except [chasing.resume, rehearsing.begin]

// Nothing is said while the game is muted, and nothing that judges the player starts.
claim before Speaker.say(_) { not settings.is_muted }
claim before chasing.start() { not settings.is_muted }
claim before chasing.resume() { not settings.is_muted }
claim before rehearsing.try_phrase() { not settings.is_muted }
claim before measuring.start() { not settings.is_muted }

// No press that leaves a refused number starts a chase, a rehearsal or a sound check.
claim before chasing.start() { entries.settle() returned none | some(:taken(_)) }
claim before rehearsing.open() { entries.settle() returned none | some(:taken(_)) }
claim before measuring.start() { entries.settle() returned none | some(:taken(_)) }

// Only the code that follows a chase can set a best score, and only while a chase is on.
claim never uses settings.record_score except [chasing.follow]
claim before chasing.follow(_, _, _) { screen.stage == :running }

// A hush drops notes whose steps would still be owed, so it's kept for starting and stopping.
claim never uses Speaker.hush except [
  chasing.start,
  chasing.pause,
  chasing.resume,
  controls.open_menu,
  measuring.start,
  measuring.abandon,
  muting.drop_last_notes,
  rehearsing.begin,
  rehearsing.stop,
  rehearsing.come_back,
]

// Muting never drops the notes of something that goes on.
claim before muting.drop_last_notes() { screen.stage is not :running | :trying | :showing }

// Only the player's own command, or two seconds of stillness, takes the pads away.
claim never uses pads.put_away except [controls.run, pads.give_way]

// As an application, the game is given the letter keys that a screen reader would otherwise take.
view Page() {
  <div
    id="game"
    class="game dark"
    class.playing={not screen.stage.is_setup()}
    role="application"
    aria-label="Catch the Coconut Cart"
    aria-describedby="caption"
    tabindex="-1"
    autofocus
    on.keydown={controls.press(event)}
  >
    <div class="kanga">
      <Picture/>
      <p id="caption" class="caption" role="status">{guide.caption}</p>
    </div>
    <div class="deck">
      match pads.left_over else screen.stage {
        :menu => <Menu/>
        :running => <Running/>
        :paused => <Paused/>
        :finished => <Results/>
        :delay(_) => <Delay/>
        :rehearsing => <BetweenTries/>
        :trying | :showing => <Trying/>
      }
    </div>
    <Options/>
    if controls.is_helping { <Help/> }
  </div>
}

// The scene, or the dark, with the screen's title or figures over it.
view Picture() {
  live is_rehearsal = screen.stage.is_rehearsal()
  live shot = if @is_rehearsal { rehearsing.shot } else { chasing.shot }

  <div class="stage {@shot.district.name}" class.unlit={settings.is_dark}>
    if settings.is_dark {
      <p class="darkness">"Shut your eyes. Everything you need is in the sound."</p>
    } else {
      <Scene
        chase={if @is_rehearsal { rehearsing.current.chase } else { chasing.chase }}
        shot={@shot}
      />
    }
    match screen.stage {
      :menu => <Title/>
      :running | :paused => <Figures chase={chasing.chase} time={chasing.shot.time}/>
      :finished => <Outcome/>
      :delay(_) => <DelayTitle/>
      :rehearsing | :trying | :showing => <Rehearsed
        rehearsal={rehearsing.current}
        time={@shot.time}
      />
    }
  </div>
}

import ./audio/speaker { Speaker }
import ./audio/web_speaker { WebSpeaker }
import ./controls
import ./game
import ./guide
import ./panels/button { CommandButton }
import ./panels/menu { Menu, Title }
import ./scene/scene { Scene }
import ./settings

with Speaker = WebSpeaker {}

view Page() {
  <main class="game dark" tabindex="-1" on.keydown={controls.press(event)}>
    <div class="kanga">
      <Stage/>
      <p class="caption" role="status">{guide.caption}</p>
    </div>
    <div class="deck">
      match game.stage {
        :menu => <Menu/>
        :running => {}
      }
    </div>
    <footer>
      <CommandButton command={:voice} class="ghost small" aria-pressed={settings.has_voice}/>
      <CommandButton command={:lights_out} class="ghost small" aria-pressed={settings.is_dark}/>
    </footer>
  </main>
}

view Stage() {
  <div class="stage {game.shot.district.name}" class.unlit={settings.is_dark}>
    if settings.is_dark {
      <p class="darkness">"Shut your eyes. Everything you need is in the sound."</p>
    } else {
      <Scene chase={game.chase} shot={game.shot}/>
    }
    if game.stage == :menu { <Title/> }
  </div>
}

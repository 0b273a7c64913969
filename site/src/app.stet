import ./audio/speaker { Speaker }
import ./audio/web_speaker { WebSpeaker }
import ./game
import ./scene/scene { Scene }

with Speaker = WebSpeaker {}

view Page() {
  <main
    on.keydown={
      if event.code == "KeyF" { game.step(:left, event.time_stamp) }
      if event.code == "KeyJ" { game.step(:right, event.time_stamp) }
    }
  >
    <div class="stage {game.shot.district.name}"><Scene chase={game.chase} shot={game.shot}/></div>
    if game.stage == :menu { <button on.click={game.start()}>"Run after it"</button> }
    <p role="status">{game.announcement}</p>
  </main>
}

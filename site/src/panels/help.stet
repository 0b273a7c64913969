// How to play. The guide reads the same words aloud.
import widgets/dialog
import widgets/shortcuts
import ../commands
import ../controls
import ../words

pub view Help() {
  <dialog.Dialog
    class="help"
    aria-label="How to play"
    aria-describedby="lessons"
    on.close={controls.close_help()}
    on.keydown={controls.press_in_help(event)}
  >
    <header>
      <h2>"How to play"</h2>
      <button type="button" class="primary" on.click={controls.close_help()}>"Got it"</button>
    </header>
    <div id="lessons" class="stack">
      for i, lesson in words.lessons key i { <p><strong>"{lesson.0} "</strong>{lesson.1}</p> }
    </div>
    <div><shortcuts.Sheet commands={commands.offered(:menu).map(commands.shortcut)}/></div>
  </dialog.Dialog>
}

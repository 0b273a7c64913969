import editing { Draft }
import ../entries
import ../guide

// A field that shows the number in use, except while another is being typed.
pub view NumberField(in_use: Int, on.entry: Int?, ...input) {
  // A draft reads a number as the player's language writes it. Unlike a plain Int, it also holds
  // text that doesn't fit, and so raises no notice.
  var typed = Draft.of(in_use)

  task show_number_in_use {
    run while entries.pending is none and @typed.text() != "{in_use}"

    @typed.set(in_use)
  }

  <input
    value={edit @typed}
    on.input={on.entry(@typed.value())}
    on.blur={guide.answer_field()}
    on.keydown.enter={Window.focus("game")}
    ...
  />
}

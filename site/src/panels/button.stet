import widgets/shortcuts { KeyCaps }
import ../controls { Command }
import ../entries

// A button that may take the focus from a number's field.
pub view Button(children: view(), ...button) {
  <button
    type="button"
    on.mousedown={entries.begin_press()}
    on.mouseleave={entries.abandon_press()}
    ...
  >
    children()
  </button>
}

// A button that shows its key.
pub view CommandButton(command: Command, ...button) {
  <Button
    aria-label={command.label}
    aria-keyshortcuts={command.keys}
    on.click={controls.run(command)}
    ...
  >
    {command.label}
    <KeyCaps keys={command.keys}/>
  </Button>
}

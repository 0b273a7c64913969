import widgets/shortcuts { KeyCaps }
import ../commands { Command }
import ../controls
import ../guide

// A button that may take the focus from a number's field.
pub view Button(children: view(), ...button) {
  <button
    type="button"
    on.mousedown={guide.begin_press()}
    on.mouseleave={guide.abandon_press()}
    ...
  >
    children()
  </button>
}

// A button that shows its key.
pub view CommandButton(command: Command, ...button) {
  <Button
    aria-label={command.label}
    aria-keyshortcuts={command.keys}
    on.click={controls.run(command)}
    ...
  >
    {command.label}
    <KeyCaps keys={command.keys}/>
  </Button>
}

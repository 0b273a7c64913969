import widgets/shortcuts { KeyCaps }
import ../controls { Command }

// A button that shows its key.
pub view CommandButton(command: Command, ...button) {
  <button
    type="button"
    aria-label={command.label}
    aria-keyshortcuts={command.keys}
    on.click={controls.run(command)}
    ...
  >
    {command.label}
    <KeyCaps keys={command.keys}/>
  </button>
}

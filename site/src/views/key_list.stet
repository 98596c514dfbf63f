// The list of keys. No key leaves a dialog, so this one hears the board's keys itself.
import widgets/dialog
import widgets/shortcuts
import ../keys

pub view KeyList(on.close) {
  fn hear(event: KeyEvent) {
    if event.key == "Enter" {
      // Otherwise it would go on to press the button that gets the focus back.
      event.prevent_default()
      if not event.repeat { on.close() }
    } else if keys.hear(event) is some(key) and key is not :no_tank(_) {
      on.close()
    }
  }

  <dialog.Dialog aria-label="The keys" on.close={on.close()} on.keydown={hear(event)}>
    <h2>"The keys"</h2>
    <shortcuts.Sheet commands={keys.commands}/>
    <button on.click={on.close()}>"Close"</button>
  </dialog.Dialog>
}

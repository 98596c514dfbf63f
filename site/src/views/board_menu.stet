// A menu that leaves the board its keys. Stet's own would take a digit, or a Space that follows any
// character, for part of an item's name.
import widgets/menus
import ../keys

pub view BoardMenu(label: view(), children: view(), ...button) {
  // With no item chosen, the menu's box has the focus, and would hear a key before anything in it.
  <span on.focusin={Window.focus_match("[role=menu]:focus > .items", 0)}>
    <menus.Menu label={label} ...>
      <div
        class="items"
        role="group"
        tabindex="-1"
        on.keydown={if keys.hear(event) is not none { event.stop_propagation() }}
      >
        children()
      </div>
    </menus.Menu>
  </span>
}

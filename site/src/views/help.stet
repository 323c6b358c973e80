// The list of keys.
import widgets/dialog
import widgets/shortcuts
import ../state/keys

pub view Help() {
  <dialog.Dialog aria-label="Keys" on.close={keys.show_help(false)}>
    <h2>"Keys"</h2>
    <shortcuts.Sheet commands={keys.commands}/>
    <p>
      "On the map, the arrows move what's selected, or else a cursor, and Shift makes them faster. "
      "Enter uses the tool at the cursor. To draw a line or a loop, press Space, trace it with the "
      "arrows, and press Space again."
    </p>
    <footer><button on.click={keys.show_help(false)}>"Close"</button></footer>
  </dialog.Dialog>
}

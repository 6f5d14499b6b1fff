import widgets/dialog
import widgets/shortcuts
import ../draft_commands
import ../drafting
import ../wall_commands

pub view Help(on.close) {
  <dialog.Dialog class="help" aria-label="Controls" on.close={on.close()}>
    <h2 tabindex="-1" autofocus>"Tools of the trade"</h2>
    if drafting.is_open { <DesignersTools/> } else { <MasonsTools/> }
    <footer><button class="primary" on.click={on.close()}>"Back to work"</button></footer>
  </dialog.Dialog>
}

view MasonsTools() {
  <p>
    <b>"Lay. "</b>
    "Drag along a row for a brick, or tap for a 1. A brick takes the color of the slip that "
    "you hold, and covering a stamp picks up its slip."
  </p>
  <p>
    <b>"Joint. "</b>
    "Tap between two squares for a joint, or right-click with any tool. Tap again for =, "
    "which rules one out. A faint = appears above and below each joint."
  </p>
  <p><b>"Paint. "</b>"Color the squares whose parcel you know, before you know their bricks."</p>
  <p>
    <b>"Keys. "</b>
    "With the focus on the wall, the arrows move about it, Space uses the tool, and 1 to 4 "
    "lay a brick. A letter picks up its slip."
  </p>
  <shortcuts.Sheet commands={wall_commands.general}/>
}

view DesignersTools() {
  <p>
    <b>"Bricks. "</b>
    "Drag along a row to lay one, in the color that you hold, or paint it later. Each color is a "
    "parcel: one patch of up to five bricks, with a stamp on one of its squares."
  </p>
  <p>
    <b>"Windows and doors. "</b>
    "Drag out a rectangle. It takes the place of the bricks that it cuts, and of any opening "
    "that it shares an edge with."
  </p>
  <p>
    <b>"Keys. "</b>
    "With the focus on the draft, the arrows move about it, Space uses the tool, and 1 to 4 lay "
    "a brick. For a window or a door, press Space at two corners. A letter picks up its color."
  </p>
  <shortcuts.Sheet commands={draft_commands.general}/>
}

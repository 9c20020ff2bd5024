// The keyboard's shortcuts, and the sheet that explains the page.
import widgets/dialog
import widgets/shortcuts { Command }
import ./chimes
import ./following
import ./rules/run
import ./running

type Shortcut = play | step | wind | step_back | wind_back | undo | chime | let_go | help

const commands = [
  Command { id: Shortcut.play, label: "Play or pause", keys: "p" },
  Command { id: Shortcut.step, label: "Step one tick", keys: "s" },
  Command { id: Shortcut.wind, label: "Wind on", keys: "w" },
  Command { id: Shortcut.step_back, label: "Step back one tick", keys: "b" },
  Command { id: Shortcut.wind_back, label: "Wind back", keys: "r" },
  Command { id: Shortcut.undo, label: "Undo the last change", keys: "u" },
  Command { id: Shortcut.chime, label: "Chimes on or off", keys: "c" },
  Command { id: Shortcut.let_go, label: "Stop following a tin", keys: "escape" },
  Command { id: Shortcut.help, label: "Show this sheet", keys: "?" },
]

var listener = shortcuts.Listener()
var is_open = false

pub fn open() { @is_open = true }

pub fn hear_key(event: KeyEvent) {
  shortcut = @listener.press(event, commands) else return
  match shortcut {
    :play => running.play_or_pause()
    :step => running.step()
    :wind => running.wind_on()
    :step_back => running.jump(:step_back)
    :wind_back => running.jump(:wind_back)
    :undo => running.jump(:undo)
    :chime => chimes.toggle()
    :let_go => following.stop()
    :help => open()
  }
}

pub view Help() {
  if not @is_open { return }
  <dialog.Dialog class="help" aria-label="How it works" on.close={@is_open = false}>
    <header class="row">
      <h2>"How it works"</h2>
      <button class="end" on.click={@is_open = false}>"Close"</button>
    </header>
    <p>
      "Since about 1890, Mumbai’s dabbawalas have taken home-cooked lunches to work by bicycle, "
      "handcart and train. They route each tin by a few painted marks, and are famous for almost "
      "never making a mistake. The map, the marks and the people here are invented, in their honour."
    </p>
    <p>
      <b>"The loops are gears. "</b>
      "Every train moves one tile a tick. Lay or lift tiles with + and −, press a dashed ring to move "
      "a handover there, or press a station’s name to lend it a carrier."
    </p>
    <p>
      <b>"A gear can slip a tooth. "</b>
      "Nudge, in the Timetable tab, moves one train on a tile with its tins, while no tick passes. "
      "That can shave a tick off a connection, or move a stripe up a row. A train never misses a "
      "stop, so its button is dimmed while its next tile has one. Let it call there first. "
      "If a loop has a stop on every tile, lay another tile first."
    </p>
    <p>
      <b>"The wall is a clock. "</b>
      "Time runs down each column, twelve ticks to a column, and each lunch sets a tile in its "
      "kitchen’s colour as it arrives. A loop of twelve delivers at the same height every lap. "
      "A loop of thirteen delivers one cell lower each time. To read a tile, point at it, or Tab to "
      "the wall and use the arrow keys. Enter follows its tin."
    </p>
    <p>
      <b>"Promises are kept. "</b>
      "Touch a lunch, and the wall outlines the cell that it will fill. Only you can make it late."
    </p>
    <p>
      <b>"You can go back. "</b>
      "Step back, Wind back and Undo reach {run.reach.with_commas()} ticks into the past, and Return "
      "brings you to where you were. The Changes tab lists what you can undo. "
      "This browser keeps it all for your next visit."
    </p>
    <shortcuts.Sheet commands={commands}/>
  </dialog.Dialog>
}

// The Price at Each Pylon: an island's power market, on a map that you can rewire.
import widgets/shortcuts { Command }
import widgets/toasts { ToastList }
import widgets/tooltips { Tooltips }
import ./page/headline { Headline }
import ./page/inspector { Inspector }
import ./page/ledger { Ledger }
import ./page/legend { Legend }
import ./page/map { IslandMap }
import ./page/projector
import ./page/session
import ./page/starts { Starts }
import ./page/timeline { Timeline }
import ./page/toolbar { Toolbar }
import ./page/tools

type Shortcut = undo | redo | back_out

const commands: List<Command<Shortcut>> = [
  Command { id: :undo, label: "Undo", keys: "mod+z" },
  Command { id: :redo, label: "Redo", keys: "mod+shift+z" },
  Command { id: :back_out, label: "Put the tool down, or show everything", keys: "escape" },
]

fn run(shortcut: Shortcut, event: KeyEvent) {
  match shortcut {
    :undo => session.undo()
    :redo => session.redo()
    :back_out => back_out(event)
  }
}

// A key that's held down to drop a line mustn't go on to bring the page back.
fn back_out(event: KeyEvent) {
  if tools.is_stringing or not projector.is_map_only {
    tools.choose(:string)
  } else if not event.repeat {
    projector.set_map_only(false)
  }
}

view Page() {
  var listener = shortcuts.Listener()

  <main
    class="dark"
    class.map-only={projector.is_map_only}
    on.keydown={if @listener.press(event, commands) is some(shortcut) { run(shortcut, event) }}
  >
    <Headline/>
    <Toolbar/>
    <IslandMap/>
    <Timeline/>
    <aside>
      <h1>"The Price at Each Pylon"</h1>
      <Inspector/>
      <Ledger/>
      <Legend/>
      <Starts/>
    </aside>
    <ToastList/>
    <Tooltips/>
  </main>
}

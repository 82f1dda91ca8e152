// The Price at Each Pylon: an island's power market, on a map that you can rewire.
import widgets/shortcuts { Command }
import widgets/toasts { ToastList }
import widgets/tooltips { Tooltips }
import ./page/headline { Headline }
import ./page/inspector { Inspector }
import ./page/ledger { Ledger }
import ./page/legend { Legend }
import ./page/map { IslandMap }
import ./page/projector
import ./page/session
import ./page/starts { Starts }
import ./page/timeline { Timeline }
import ./page/toolbar { Toolbar }
import ./page/tools

type Shortcut = undo | redo | put_down

const commands: List<Command<Shortcut>> = [
  Command { id: :undo, label: "Undo", keys: "mod+z" },
  Command { id: :redo, label: "Redo", keys: "mod+shift+z" },
  Command { id: :put_down, label: "Put the tool down", keys: "escape" },
]

fn run(shortcut: Shortcut) {
  match shortcut {
    :undo => session.undo()
    :redo => session.redo()
    :put_down => tools.choose(:string)
  }
}

view Page() {
  var listener = shortcuts.Listener()

  <main
    class="dark"
    class.map-only={projector.is_map_only}
    on.keydown={if @listener.press(event, commands) is some(shortcut) { run(shortcut) }}
  >
    <Headline/>
    <Toolbar/>
    <IslandMap/>
    <Timeline/>
    <aside>
      <h1>"The Price at Each Pylon"</h1>
      <Inspector/>
      <Ledger/>
      <Legend/>
      <Starts/>
    </aside>
    <ToastList/>
    <Tooltips/>
  </main>
}

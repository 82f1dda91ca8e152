// The buttons beside the map.
import icons { Drawing, Icon }
import ../land/sites { Kind }
import ./pressing { Tool }
import ./session
import ./tools

fn icon_of(kind: Kind) -> Drawing {
  match kind {
    :pylon => icons.utility_pole
    :town => icons.building_2
    :wind => icons.wind
    :solar => icons.sun
    :nuclear => icons.atom
    :hydro => icons.dam
    :coal => icons.factory
    :gas => icons.flame
    :oil => icons.fuel
  }
}

pub view Toolbar() {
  <div class="tools" role="group" aria-label="Tools">
    <ToolButton tool={:string} icon={icons.cable} label="String copper"/>
    <ToolButton tool={:cut} icon={icons.scissors} label="Cut"/>
    <hr/>
    for kind in Kind.all {
      <ToolButton tool={:build(kind)} icon={icon_of(kind)} label={kind.label}/>
    }
    <div class="history">
      <button
        class="ghost icon"
        aria-label="Undo"
        data-tip="Undo"
        disabled={not session.can_undo}
        on.click={session.undo()}
      >
        <Icon name={icons.undo_2}/>
      </button>
      <button
        class="ghost icon"
        aria-label="Redo"
        data-tip="Redo"
        disabled={not session.can_redo}
        on.click={session.redo()}
      >
        <Icon name={icons.redo_2}/>
      </button>
    </div>
  </div>
}

view ToolButton(tool: Tool, icon: Drawing, label: Str) {
  <button
    class="ghost icon"
    aria-label={label}
    data-tip={label}
    aria-pressed={tools.tool == tool}
    on.click={tools.choose(tool)}
  >
    <Icon name={icon}/>
  </button>
}

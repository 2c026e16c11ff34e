// Two Lakes and a Pipe: draw two dams and a tunnel, and keep a town's lights on for a day or a
// week.
import browser
import widgets/shortcuts { Command, Listener }
import ./game
import ./views/brief { Brief }
import ./views/coach { Coach }
import ./views/map { ValleyMap }
import ./views/parts { Parts }
import ./views/side_view { SideView }
import ./views/tally { Tally }
import ./views/timeline { Timeline }
import ./views/toolbar { SpanSwitch, Toolbar, ValleyPicker }

type Shortcut = undo | redo

const commands = [
  Command { id: Shortcut.undo, label: "Undo", keys: "mod+z" },
  Command { id: Shortcut.redo, label: "Redo", keys: "mod+shift+z" },
]

var listener = Listener()

fn press(event: KeyEvent) {
  shortcut = @listener.press(event, commands) else return
  match shortcut {
    :undo => game.step_back()
    :redo => game.step_forward()
  }
}

// The page doesn't get shorter during a drag. If it were scrolled to its end, the map would move.
var held_height = 0.0

fn hold_height(element: HTMLElement) {
  height = element.get_bounding_client_rect().height
  @held_height = if game.drag is none { height } else { max(@held_height, height) }
}

view Page() {
  <div
    class="page dark"
    style.min-height={if game.drag is none { none } else { "{@held_height}px" }}
    on.mount={ResizeObserver(_ => hold_height(element)).observe(element)}
    on.keydown={press(event)}
  >
    <header>
      <h1>"Two Lakes " <em>"and a"</em> " Pipe"</h1>
      <ValleyPicker/>
      <SpanSwitch/>
      <Toolbar/>
    </header>
    <main>
      <Coach/>
      <Tally/>
      <ValleyMap/>
      <Timeline/>
    </main>
    <aside>
      <Brief/>
      <Parts/>
      <SideView/>
    </aside>
  </div>
}

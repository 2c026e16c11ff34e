// Two Lakes and a Pipe: draw two dams and a tunnel, and keep a town's lights on for a day or a
// week.
import widgets/shortcuts { Command, Listener }
import ./game
import ./views/brief { Brief }
import ./views/coach { Coach }
import ./views/map { ValleyMap }
import ./views/parts { Parts }
import ./views/side_view { SideView }
import ./views/tally { Tally }
import ./views/timeline { Timeline }
import ./views/toolbar { SpanSwitch, Toolbar, ValleyPicker }

type Shortcut = undo | redo

const commands = [
  Command { id: Shortcut.undo, label: "Undo", keys: "mod+z" },
  Command { id: Shortcut.redo, label: "Redo", keys: "mod+shift+z" },
]

var listener = Listener()

fn press(event: KeyEvent) {
  shortcut = @listener.press(event, commands) else return
  match shortcut {
    :undo => game.step_back()
    :redo => game.step_forward()
  }
}

view Page() {
  <div class="page dark" on.keydown={press(event)}>
    <header>
      <h1>"Two Lakes " <em>"and a"</em> " Pipe"</h1>
      <ValleyPicker/>
      <SpanSwitch/>
      <Toolbar/>
    </header>
    <main>
      <Coach/>
      <Tally/>
      <ValleyMap/>
      <Timeline/>
    </main>
    <aside>
      <Brief/>
      <Parts/>
      <SideView/>
    </aside>
  </div>
}

import widgets/shortcuts { Command, Listener }
import widgets/toasts
import ./caption { Caption }
import ./controls { CutControls, LampControls, ShapePicker, SizeControls, StonePicker }
import ./jewel_box { JewelBox }
import ./pen
import ./saving { SaveControls }
import ./tray { Tray }

type Shortcut = undo | redo | discard

const commands: List<Command<Shortcut>> = [
  Command { id: :undo, label: "Undo", keys: "mod+z" },
  Command { id: :redo, label: "Redo", keys: "mod+shift+z" },
  Command { id: :discard, label: "Discard the sketch", keys: "escape" },
]

var listener = Listener()

fn hear_shortcut(event: KeyEvent) {
  shortcut = @listener.press(event, commands) else return
  match shortcut {
    :undo => pen.undo()
    :redo => pen.redo()
    :discard => pen.discard()
  }
}

view Page() {
  <main class="dark workshop" on.keydown={hear_shortcut(event)}>
    <header>
      <h1>"Any Outline " <em>"a Ruby"</em></h1>
      <p>"Draw a closed shape on the velvet, or tap out its corners, and it’s cut into a gem."</p>
    </header>
    <div class="velvet"><Tray/><Caption/></div>
    <SizeControls/>
    <ShapePicker/>
    <div class="controls"><StonePicker/><CutControls/><LampControls/><SaveControls/></div>
    <JewelBox/>
    <toasts.ToastList/>
  </main>
}

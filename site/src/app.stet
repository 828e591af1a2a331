import widgets/toasts
import ./caption { Caption }
import ./controls { CutControls, LampControls, ShapePicker, StonePicker }
import ./jewel_box { JewelBox }
import ./pen
import ./saving { SaveControls }
import ./tray { Tray }

fn hear_shortcut(event: KeyEvent) {
  if event.key == "Escape" { pen.discard() }
  if event.key == "z" and (event.ctrl or event.meta) and not event.shift {
    event.prevent_default()
    caption.undo()
  }
}

view Page() {
  <main class="dark workshop" on.keydown={hear_shortcut(event)}>
    <header>
      <h1>"Any Outline " <em>"a Ruby"</em></h1>
      <p>"Draw a closed shape on the velvet, or tap out its corners, and it’s cut into a gem."</p>
    </header>
    <div class="velvet"><Tray/><Caption/></div>
    <ShapePicker/>
    <div class="controls"><StonePicker/><CutControls/><LampControls/><SaveControls/></div>
    <JewelBox/>
    <toasts.ToastList/>
  </main>
}

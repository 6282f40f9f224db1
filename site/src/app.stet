// Seven Coats of Yellow: a pencil factory that can choke with time to spare.
import widgets/dialog
import widgets/toasts
import widgets/tooltips
import ./ui/book { Book }
import ./ui/chart { Chart }
import ./ui/commands { Help }
import ./ui/panel { Panel }
import ./ui/pointer
import ./ui/stage { Stage }
import ./ui/toolbar { Toolbar }

view Page() {
  <main on.keydown={commands.press(event)} on.pointerdown={pointer.press_anywhere(event)}>
    <Panel/>
    <Toolbar/>
    <Stage/>
    <Chart/>
    <Book/>
    <Help/>
    <dialog.ConfirmDialog/>
    <toasts.ToastList/>
    <tooltips.Tooltips/>
  </main>
}

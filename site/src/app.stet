// Seven Coats of Yellow: a pencil factory that can choke with time to spare.
import widgets/toasts
import widgets/tooltips
import ./ui/chart { Chart }
import ./ui/panel { Panel }
import ./ui/stage { Stage }
import ./ui/toolbar { Toolbar }

view Page() {
  <main>
    <Panel/>
    <Toolbar/>
    <Stage/>
    <Chart/>
    <toasts.ToastList/>
    <tooltips.Tooltips/>
  </main>
}

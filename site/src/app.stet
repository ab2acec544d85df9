// A pruning guide for young apple trees. The address says which tree is open, as in ?tree=1.
import icons { Icon }
import router
import site
import widgets/dialog
import widgets/toasts
import ./designer { LimitButton }
import ./garden
import ./home { Home }
import ./workspace { Workspace }

const config = site.Config { base: "./" }

view Page() {
  <div class="app">
    <header class="masthead">
      <a href="./"><Icon name={icons.apple}/>"Which Branch to Cut"</a>
      <LimitButton/>
    </header>
    if router.query("tree")?.to_int() is some(id) and garden.trees.get(id) is some(planting) {
      <Workspace key={id} id={id} planting={planting}/>
    } else {
      <Home/>
    }
    <dialog.ConfirmDialog/>
    <toasts.ToastList/>
  </div>
}

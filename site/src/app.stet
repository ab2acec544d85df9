// A pruning guide for young apple trees. The address says which tree is open, as in ?tree=1.
import icons { Icon }
import router
import site
import widgets/dialog
import widgets/toasts
import ./designer { LimitButton }
import ./draft { Draft }
import ./garden
import ./going_back
import ./home { Home }
import ./orchard { Orchard }
import ./planting { Planting }
import ./reporting
import ./workspace { Workspace }

// No handler records a cut against a limit of its own, or dates one by anything but the clock.
claim never uses Planting.record except [Orchard.record]
claim before Orchard.record(_, _, _, day) { garden.today returned day }
claim never uses Planting.report except [Orchard.report]
claim before Orchard.report(_, _, _, day, _) { garden.today returned day }

// A cut that isn't ticked off is recorded only after a yes, and with the length that was given.
claim before Orchard.report(_, _, _, _, to) { reporting.confirm returned :yes(to) }

// A tree's cuts are wiped only by the clock, or once the owner has agreed to delete it.
claim never uses Planting.new except [Orchard.plant, Orchard.plant_example]
claim before Planting.start_new_year(_, day) { garden.today returned day }
claim before Orchard.forget(_, _) { dialog.confirm returned true }

// A branch is erased only after a yes, and saving answers never undoes a wish to keep one.
claim before Planting.erase(_, _) { dialog.confirm returned true }
claim never uses Planting.describe except [Draft.save_to, going_back.merge]

// A tree goes back to a copy only after a yes.
claim before going_back.merge(_, _) { dialog.confirm returned true }

// Nothing goes around the check for earlier years' cuts.
claim never uses going_back.merge except [going_back.restore]

// Nothing else has the steps that going back needs, which go around the usual rules.
claim never uses Planting.count except [Planting.record, Planting.report, going_back.merge]
claim never uses Planting.replace_tree except [going_back.merge]
claim never uses Planting.remember except [going_back.merge]
claim never uses Planting.without except [going_back.restore]

const config = site.Config { base: "./" }

view Page() {
  <div class="app">
    <header class="masthead">
      <a href="./"><Icon name={icons.apple}/>"Which Branch to Cut"</a>
      <LimitButton/>
    </header>
    if garden.has_lost_save {
      <p class="alert warning" role="alert">
        "What was saved in this browser couldn’t be read, so trees and cuts may be missing. Check the limit with your designer, and if you’ve already pruned this year, cut no more live wood."
      </p>
    }
    if router.query("tree")?.to_int() is some(id) and garden.trees.get(id) is some(planting) {
      <Workspace key={id} id={id} planting={planting}/>
    } else {
      <Home/>
    }
    <dialog.ConfirmDialog/>
    <reporting.ReportDialog/>
    <toasts.ToastList/>
  </div>
}

// The turn of the year: when a fresh limit opens, and the screen that takes it up.
import locale
import ./garden
import ./interview
import ./picture { Scene }
import ./planting { Planting, months_of_rest }
import ./viewer { Viewer }

pub view RenewalNote(planting: Planting) {
  if planting.renewal() is some(day) {
    <small class="muted renewal">
      "A fresh limit opens on {locale.date(day, :long)}, after {months_of_rest} months’ rest."
    </small>
  }
}

pub view NewWinter(id: Int, planting: Planting, edit bearing: Int, on.start) {
  live scene = Scene { tree: planting.tree, gone: planting.cuts(), season: :autumn }

  fn start() {
    today = garden.today()
    interview.carry_over(id, planting)
    on.start()
    garden.change(id, it => it.start_new_year(today))
  }

  <div class="bench">
    <div class="easel">
      <Viewer scene={@scene} label="{planting.name} in fruit" bearing={edit @bearing}/>
    </div>
    <div class="panel">
      <p class="eyebrow">"Welcome back"</p>
      <h2>"Your tree has had its rest."</h2>
      <p>
        "Last time you made {planting.made.size.with_noun("cut", "cuts")}. Once its leaves have fallen, you can start again with a fresh limit of {garden.yearly_limit}%."
      </p>
      <p class="muted">
        "It will have grown. Measure each branch again and add the new ones before you cut."
      </p>
      <button class="primary" on.click={start()}>"Start this winter’s pruning"</button>
    </div>
  </div>
}

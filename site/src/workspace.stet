// The screen for one tree.
import ./describing { Describing }
import ./garden
import ./picture
import ./planting { Planting }

pub view Workspace(id: Int, planting: Planting) {
  var bearing = picture.first_bearing

  fn rename(typed: Str) {
    name = typed.trim()
    if not name.is_empty() { garden.change(id, it => it.name = name) }
  }

  <main class="workspace">
    <header>
      <input
        class="name"
        aria-label="The tree’s name"
        maxlength="40"
        value={planting.name}
        on.change={rename(value)}
      />
    </header>
    <Describing id={id} planting={planting} bearing={edit @bearing}/>
  </main>
}

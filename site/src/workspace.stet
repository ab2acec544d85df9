// The screen for one tree.
import ./garden
import ./picture { Scene }
import ./planting { Planting }
import ./viewer { Viewer }

pub view Workspace(id: Int, planting: Planting) {
  var bearing = picture.first_bearing

  fn rename(typed: Str) {
    name = typed.trim()
    if not name.is_empty() { garden.change(id, it => it.name = name) }
  }

  <main class="workspace">
    <header>
      <input
        class="name"
        aria-label="The tree’s name"
        maxlength="40"
        value={planting.name}
        on.change={rename(value)}
      />
    </header>
    <div class="bench">
      <div class="easel">
        <Viewer
          scene={Scene { tree: planting.tree }}
          label="A drawing of {planting.name}"
          bearing={edit @bearing}
        />
      </div>
    </div>
  </main>
}

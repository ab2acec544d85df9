// The screen for one tree.
import router
import widgets/tabs
import ./advice
import ./cutting { Cutting }
import ./describing { Describing }
import ./garden
import ./picture
import ./planting { Planting }
import ./summary { Summary }

table Stage | label: Str {
  describe  | "Describe"
  cuts      | "Cut"
  result    | "Result"
}

pub view Workspace(id: Int, planting: Planting) {
  var bearing = picture.first_bearing

  live stage = Stage.from_name(router.query("stage") else "") else Stage.describe
  live plan = advice.advise(planting.tree, garden.yearly_limit, made: planting.cuts())

  fn go_to(next: Stage) { router.push("?tree={id}&stage={next.name}") }

  fn rename(typed: Str) {
    name = typed.trim()
    if not name.is_empty() { garden.change(id, it => it.name = name) }
  }

  <main class="workspace">
    <header>
      <input
        class="name"
        aria-label="The tree’s name"
        maxlength="40"
        value={planting.name}
        on.change={rename(value)}
      />
      <tabs.Tabs
        id="stages"
        aria-label="Stages"
        items={Stage.all}
        selected={@stage}
        on.select={go_to(value)}
      >
        view label(stage) { {stage.label} }
      </tabs.Tabs>
    </header>
    <tabs.Panel id="stages">
      match @stage {
        :describe => <Describing
          id={id}
          planting={planting}
          bearing={edit @bearing}
          on.done={go_to(:cuts)}
        />
        :cuts => <Cutting
          id={id}
          planting={planting}
          plan={@plan}
          bearing={edit @bearing}
          on.done={go_to(:result)}
        />
        :result => <Summary plan={@plan} bearing={edit @bearing}/>
      }
    </tabs.Panel>
  </main>
}

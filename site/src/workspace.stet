// The screen for one tree.
import router
import unicode
import widgets/tabs
import ./advice
import ./copying { LimitNotice, SaveCopy }
import ./cutting { Cutting }
import ./describing { Describing }
import ./garden
import ./interview
import ./picture
import ./planting { Planting }
import ./renewal { NewWinter }
import ./summary { Summary }

table Stage | label: Str {
  describe  | "Describe"
  cuts      | "Cut"
  result    | "Result"
}

pub view Workspace(id: Int, planting: Planting) {
  var bearing = picture.first_bearing
  var today = garden.today()

  live stage = Stage.from_name(router.query("stage") else "") else Stage.describe
  live is_rested = planting.is_rested(@today)

  task follow_the_calendar {
    loop {
      await sleep(1h)
      @today = garden.today()
    }
  }

  // Timers stand still while a phone sleeps.
  task look_on_waking {
    loop {
      await Window.wait_for(["visibilitychange"])
      @today = garden.today()
    }
  }

  fn go_to(next: Stage) { router.push("?tree={id}&stage={next.name}") }

  <main class="workspace">
    <header>
      <h1 class="sr-only">{planting.name}</h1>
      <NameField id={id} name={planting.name}/>
      <SaveCopy id={id}/>
      if not @is_rested {
        <tabs.Tabs
          id="stages"
          aria-label="Stages"
          items={Stage.all}
          selected={@stage}
          on.select={go_to(value)}
        >
          view label(stage) { {stage.label} }
        </tabs.Tabs>
      }
    </header>
    <LimitNotice id={id}/>
    if @is_rested {
      <NewWinter id={id} planting={planting} bearing={edit @bearing} on.start={go_to(:describe)}/>
    } else {
      <tabs.Panel id="stages">
        if @stage == :describe {
          <Describing id={id} planting={planting} bearing={edit @bearing} on.done={go_to(:cuts)}/>
        } else {
          <Advice
            id={id}
            planting={planting}
            stage={@stage}
            bearing={edit @bearing}
            on.go={go_to(value)}
          />
        }
      </tabs.Panel>
    }
  </main>
}

// A name that's being typed, and the one to go back to if the field is left blank.
data Renaming { typed: Text, before: Text }

// Each key is saved, since a field isn't told when Back or a reload takes it away.
view NameField(id: Int, name: Str) {
  var renaming: Renaming? = none

  fn rename(typed: Str) {
    before: Text = @renaming?.before else name
    @renaming = Renaming { typed, before }
    trimmed = unicode.trim(typed)
    garden.change(id, it => it.name = if trimmed.is_empty() { before } else { trimmed })
  }

  <input
    class="name"
    aria-label="The tree’s name"
    maxlength="40"
    value={@renaming?.typed else name}
    on.input={rename(value)}
    on.change={@renaming = none}
    on.blur={@renaming = none}
  />
}

view Advice(id: Int, planting: Planting, stage: Stage, edit bearing: Int, on.go: Stage) {
  live plan = advice.advise(planting.tree, garden.yearly_limit, made: planting.cuts())

  if interview.draft_for(id) is some(unsaved) {
    <p class="alert warning unsaved">
      <span>
        "Your answers about {unsaved.branch.tag.label()} aren’t saved yet, so the advice leaves them out."
      </span>
      <button class="link" on.click={on.go(:describe)}>"Finish them"</button>
    </p>
  }
  if planting.tree.branches.is_empty() {
    <div class="empty">
      <h2>"There’s only a trunk so far."</h2>
      <button class="primary" on.click={on.go(:describe)}>"Describe its branches"</button>
    </div>
  } else if stage == :cuts {
    <Cutting
      id={id}
      planting={planting}
      plan={@plan}
      bearing={edit @bearing}
      on.done={on.go(:result)}
    />
  } else {
    <Summary planting={planting} plan={@plan} bearing={edit @bearing}/>
  }
}

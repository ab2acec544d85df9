// The first stage: the drawing grows as the owner describes each branch.
import icons { Icon }
import widgets/toasts
import ./draft { Draft }
import ./interview
import ./picture { Scene }
import ./planting { Planting }
import ./questions { Questions }
import ./tag { Tag }
import ./viewer { Viewer }

// The tree as it would be if the draft were saved now.
fn scene_of(planting: Planting, asked: Draft?, selected: Tag?) -> Scene {
  var preview = copy planting
  focus = if asked is some(unsaved) { unsaved.save_to(edit preview) } else { selected }
  Scene { tree: preview.tree, gone: preview.cuts(), focus }
}

pub view Describing(id: Int, planting: Planting, edit bearing: Int) {
  var selected: Tag? = none

  live asked = interview.draft_for(id)

  fn begin(started: Draft?) {
    if started is some(unsaved) { interview.keep(id, unsaved) }
  }

  fn finish() {
    @selected = interview.finish(id)
    if @selected is none {
      toasts.show("That wasn’t saved, since the branch has been cut or erased.", kind: :warning)
    }
  }

  fn pick(tag: Tag) {
    unsaved = @asked else {
      @selected = tag
      return
    }

    if unsaved.question == :rubbing and tag != unsaved.branch.tag { questions.toggle_rub(id, tag) }
  }

  <div class="bench">
    <div class="easel">
      <Viewer
        scene={scene_of(planting, @asked, @selected)}
        label="A drawing of {planting.name}"
        bearing={edit @bearing}
        on.pick={pick(value)}
      />
    </div>
    if @asked is some(unsaved) {
      <Questions id={id} planting={planting} draft={unsaved} on.finish={finish()}/>
    } else {
      <div class="panel">
        <button class="primary" on.click={begin(draft.sprouting(planting.tree, none))}>
          <Icon name={icons.plus}/>
          if planting.tree.branches.is_empty() {
            "Describe the lowest branch"
          } else {
            "Next main branch"
          }
        </button>
      </div>
    }
  </div>
}

// The first stage: the drawing grows as the owner describes each branch.
import icons { Icon }
import widgets/toasts
import ./draft { Draft }
import ./interview
import ./inventory { BranchCard, BranchList }
import ./picture { Scene }
import ./planting { Planting }
import ./questions { Questions }
import ./tag { Tag }
import ./viewer { Viewer }
import ./words

// The tree as it would be if the draft were saved now.
fn scene_of(planting: Planting, asked: Draft?, selected: Tag?) -> Scene {
  var preview = copy planting
  focus = if asked is some(unsaved) { unsaved.save_to(edit preview) } else { selected }
  Scene { tree: preview.tree, gone: preview.cuts(), focus }
}

pub view Describing(id: Int, planting: Planting, edit bearing: Int, on.done) {
  var selected: Tag? = none

  live asked = interview.draft_for(id)

  fn begin_main() {
    if draft.sprouting(planting.tree, none) is some(unsaved) { interview.keep(id, unsaved) }
  }

  fn finish() {
    if @asked is some(unsaved) and unsaved.to_ask_again(planting) is some((obstacle, question)) {
      interview.keep(id, Draft { ..unsaved, question })
      Window.focus("question")
      toasts.show(words.not_saved(obstacle), kind: :warning)
      return
    }

    @selected = interview.finish(id)
    Window.focus("next-branch")
    if @selected is none { toasts.show(words.not_saved(:gone), kind: :warning) }
  }

  fn pick(tag: Tag) {
    unsaved = @asked else {
      @selected = tag
      return
    }

    if unsaved.question == :rubbing and unsaved.neighbors(planting).has(tag) {
      questions.toggle_rub(id, tag)
    }
  }

  <div class="bench">
    <div class="easel">
      <Viewer
        scene={scene_of(planting, @asked, @selected)}
        label="A drawing of {planting.name}"
        bearing={edit @bearing}
        on.pick={pick(value)}
      />
    </div>
    if @asked is some(unsaved) {
      <Questions id={id} planting={planting} draft={unsaved} on.finish={finish()}/>
    } else if planting.tree.branches.is_empty() {
      <div class="panel">
        <h2>"Start at the bottom"</h2>
        <p>
          "A main branch is one that grows straight from the trunk. Begin with the lowest, and work your way up. Leave out the trunk’s own tip, and any twig that’s shorter than your hand."
        </p>
        <p class="muted">
          "Each branch gets a letter. Tie it on with a ribbon or some tape, and you’ll find the branch again when it’s time to cut."
        </p>
        <button class="primary" on.click={begin_main()}>"Describe the lowest branch"</button>
      </div>
    } else {
      <div class="panel" tabindex="-1">
        <hgroup>
          <h2>
            "{planting.tree.growing_on(none).size.with_noun("main branch", "main branches")} so far"
          </h2>
          <p class="muted">
            "Include the healthy ones too, since the limit is a share of them all."
          </p>
        </hgroup>
        <div class="row">
          <button
            id="next-branch"
            class="primary"
            disabled={planting.tree.free_tag(none) is none}
            on.click={begin_main()}
          >
            <Icon name={icons.plus}/>"Next main branch"
          </button>
          <button on.click={on.done()}>"That’s all of them"<Icon name={icons.arrow_right}/></button>
        </div>
        if @selected is some(tag) and planting.tree.get(tag) is some(branch) {
          <BranchCard
            id={id}
            planting={planting}
            branch={branch}
            on.ask={interview.keep(id, value)}
          />
        } else {
          <p class="muted">
            "Pick a branch, here or in the drawing, to change it, add a side branch or say that you’ve cut it."
          </p>
        }
        <BranchList planting={planting} selected={@selected} on.select={@selected = value}/>
      </div>
    }
  </div>
}

// The branches that have been described, and what can be done with the one that's selected.
import icons { Icon }
import extra/tree_view { Item }
import widgets/dialog
import widgets/toasts
import ./branch { Branch }
import ./draft { Draft }
import ./garden
import ./planting { Planting }
import ./reporting
import ./tag { Tag }
import ./words

fn items_on(planting: Planting, parent: Tag?) -> List<Item> {
  planting.tree.growing_on(parent).map(branch => Item {
    id: branch.tag.label(),
    label: "{branch.tag.label()} · {branch.start} cm, {branch.direction.label}",
    detail: state_of(planting, branch),
    children: items_on(planting, branch.tag),
    starts_open: true,
  })
}

fn state_of(planting: Planting, branch: Branch) -> Text {
  left = planting.standing(branch.tag) else return "cut"

  var notes = List<Text>()
  if planting.is_cut(branch.tag) { notes.push("shortened to {left.length} cm") }
  if left.health != :sound { notes.push(left.health.label.lower_ascii()) }
  rubbed = planting.tree.rubbed_by(branch.tag).filter(other => not planting.is_cut(other))
  if not rubbed.is_empty() and not planting.is_cut(branch.tag) {
    notes.push("rubs {words.tags(rubbed)}")
  }

  if branch.is_kept { notes.push("kept") }
  notes.join(", ")
}

pub view BranchList(planting: Planting, selected: Tag?, on.select: Tag) {
  fn select(label: Str) {
    found = planting.tree.branches.first_where(branch => branch.tag.label() == label) else return
    on.select(found.tag)
  }

  <tree_view.Tree
    class="branches"
    items={items_on(planting, none)}
    label="Branches"
    selected={selected?.label()}
    selects_branches={true}
    on.select={select(value)}
  />
}

pub view BranchCard(id: Int, planting: Planting, branch: Branch, on.ask: Draft) {
  live tag = branch.tag
  live left = planting.standing(@tag)

  action ask_to_erase() {
    skip if running

    (erased, seen) = (@tag, copy planting)
    detail = "This is for a branch that was described by mistake. Whatever grows from it goes too."
    if await dialog.confirm(
      "Erase {erased.label()}?",
      detail: detail,
      accept: "Erase",
      is_destructive: true,
    ) {
      // While the question was open, another tab may have given the tag to a different branch.
      is_erased = garden.change(id, it => {
        if it != seen { return false }
        it.erase(erased)
        true
      })

      if is_erased != true {
        toasts.show("The tree has changed in another tab, so nothing was erased.", kind: :warning)
      }
    }
  }

  <section class="selected" aria-label="The selected branch">
    <h3>"Branch {@tag.label()}"</h3>
    <p class="muted">
      "{words.whereabouts(branch)}. {branch.slope.label}, {words.size(@left else branch)}."
    </p>
    if @left is none {
      <p>"It has been cut, and counts toward this year’s limit."</p>
    } else {
      if planting.is_cut(@tag) {
        <p>
          "It has been shortened, so it can’t be changed until that’s undone or the new year starts."
        </p>
      }
      <div class="row">
        if draft.sprouting(planting.tree, @tag, cuts: planting.cuts()) is some(side) {
          <button class="small" on.click={on.ask(side)}>
            <Icon name={icons.git_branch}/>"Add a side branch"
          </button>
        }
        if not planting.is_cut(@tag) and draft.revising(planting.tree, @tag) is some(revised) {
          <button class="small" on.click={on.ask(revised)}>
            <Icon name={icons.pencil}/>"Change"
          </button>
        }
        <button class="small" on.click={reporting.ask_if_cut(id, @tag)}>
          <Icon name={icons.scissors}/>"I’ve cut this"
        </button>
        if planting.can_erase(@tag) {
          <button class="small ghost" on.click={ask_to_erase()}>"Erase"</button>
        }
      </div>
    }
  </section>
}

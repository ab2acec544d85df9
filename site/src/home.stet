// The first screen: what the guide does, and the trees that have been described so far.
import icons { Icon }
import router
import widgets/dialog
import ./copying { OpenCopy }
import ./cut
import ./example
import ./garden
import ./interview
import ./picture { Picture, Scene }
import ./planting { Planting }

pub view Home() {
  <main class="home">
    <section class="welcome">
      <div class="words">
        <h1>"Know what to cut, and when to stop."</h1>
        <p class="lead">
          "Stand by your young apple tree and answer a few questions about each branch. "
          "You’ll see it drawn as you go, and get a short list of cuts, each with its reason."
        </p>
        <div class="row">
          <button class="primary" on.click={router.push("?tree={garden.plant()}")}>
            <Icon name={icons.sprout}/>
            if garden.trees.is_empty() { "Describe my tree" } else { "Describe another tree" }
          </button>
          <button on.click={router.push("?tree={garden.plant_example()}")}>"Try an example"</button>
          <OpenCopy/>
        </div>
        <ol class="promises">
          <li><strong>"Describe"</strong>"A tape measure helps, but a fair guess will do."</li>
          <li>
            <strong>"Cut"</strong>
            "One at a time, and no more than {garden.yearly_limit}% of the live wood in a year."
          </li>
          <li><strong>"Stop"</strong>"See the result, and what can wait for next winter."</li>
        </ol>
      </div>
      <div class="sky">
        <Picture
          scene={Scene { tree: example.apple, season: :spring }}
          label="An apple tree in blossom"
        />
      </div>
    </section>
    if not garden.trees.is_empty() {
      <section class="orchard" tabindex="-1">
        <h2>"Your trees"</h2>
        <ul>
          for id, planting in garden.trees key id { <TreeCard id={id} planting={planting}/> }
        </ul>
      </section>
    }
  </main>
}

view TreeCard(id: Int, planting: Planting) {
  live standing = cut.tree_after(planting.tree, planting.cuts())

  action ask_to_delete() {
    skip if running

    detail = "Its branches and the record of this year’s cuts will be lost."
    if await dialog.confirm(
      "Delete {planting.name}?",
      detail: detail,
      accept: "Delete",
      is_destructive: true,
    ) {
      garden.forget(id)
      interview.discard(id)
    }
  }

  <li>
    <div class="sky">
      <Picture scene={Scene { tree: @standing }} label="A drawing of {planting.name}"/>
    </div>
    <div class="caption">
      <div>
        <a href="?tree={id}">{planting.name}</a>
        <small class="muted">
          "{@standing.branches.size.with_noun("branch", "branches")}"
          if not planting.made.is_empty() {
            ", after {planting.made.size.with_noun("cut", "cuts")}"
          }
        </small>
      </div>
      <button class="ghost icon" aria-label="Delete {planting.name}" on.click={ask_to_delete()}>
        <Icon name={icons.trash}/>
      </button>
    </div>
  </li>
}

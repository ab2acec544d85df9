// "I've cut this": asks the owner how much of a branch is left, and records it on her word.
import router
import widgets/dialog
import widgets/toasts
import ./answers { Measure }
import ./branch { Branch, Centimeters }
import ./cut { Cut }
import ./garden
import ./plan { Plan }
import ./tag { Tag }
import ./words

// `made` has the cuts so far, and `branch` is as they leave it.
data Question { made: Plan, branch: Branch }

pub type Answer = no | yes(to: Centimeters?)

var question: Question? = none
var answer: Answer? = none

// This is `dialog.confirm` with room for a slider. As there, Back and Forward count as a no.
pub fn confirm(made: Plan, branch: Branch) -> Answer {
  address = copy router.url
  @question = Question { made, branch }
  @answer = none
  await until @answer is not none or router.url != address
  @question = none
  @answer else :no
}

fn place_of(id: Int, tag: Tag) -> Text? {
  words.whereabouts(try garden.trees.get(id)?.tree.get(tag))
}

pub action ask_if_cut(id: Int, tag: Tag) {
  skip if running

  var gone = words.not_standing(tag, none)
  while garden.trees.get(id) is some(planting) and planting.standing(tag) is some(branch) {
    place = place_of(id, tag)
    :yes(to) = await confirm(
      Plan(planting.tree, garden.yearly_limit, made: planting.cuts()),
      branch,
    ) else return

    // If another tab has meanwhile given the tag to a branch elsewhere, she's asked about that one.
    if place_of(id, tag) != place { continue }
    if garden.report(id, tag, to) { return }
    gone = words.not_standing(tag, to)
    break
  }

  toasts.show(gone, kind: :warning)
}

// Shows the question that `confirm` asks.
pub view ReportDialog() {
  if @question is some(asked) {
    <Asking
      key={words.whereabouts(asked.branch)}
      made={asked.made}
      branch={asked.branch}
      on.answer={@answer = value}
    />
  }
}

view Asking(made: Plan, branch: Branch, on.answer: Answer) {
  // The slider needs a number for "Nothing", which is 0.
  var slider = 0

  live to = Centimeters.of(@slider)
  live title = "Have you cut {branch.tag.label()}?"
  live cuts = made.cuts + [Cut.own(branch.tag, @to)]

  <dialog.AlertDialog aria-label={@title} aria-describedby="consequences" on.close={on.answer(:no)}>
    <div class="panel">
      <h2>{@title}</h2>
      <Measure
        label="How much is left"
        reading={if @to is some(to) { "{to} cm" } else { "Nothing" }}
      >
        <input type="range" min="0" max={branch.length - 5} step="5" value={edit @slider}/>
      </Measure>
      <p id="consequences" aria-live="polite">
        {words.report_summary(Plan(made.tree, made.limit, made: @cuts))}
      </p>
      <footer>
        <button on.click={on.answer(:no)}>"No"</button>
        <button class="primary" on.click={on.answer(:yes(@to))}>"Yes, I’ve cut it"</button>
      </footer>
    </div>
  </dialog.AlertDialog>
}

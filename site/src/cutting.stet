// The second stage: the owner is shown one cut, makes it, and is shown the next.
import icons { Icon }
import widgets/toasts
import ./cut { Cut, is_gone }
import ./explanation { Step }
import ./faults
import ./garden
import ./gauge { Gauge }
import ./picture { Scene }
import ./plan { Plan }
import ./planting { Planting }
import ./renewal { RenewalNote }
import ./tag { Tag }
import ./viewer { Viewer }
import ./words

type Choice = make(Cut) | keep(Tag) | reconsider(Tag) | take_back(Cut)

// Each choice puts another cut under the same buttons. The pause, in which the branch falls, stops
// a double click from answering for a cut that nobody has read.
action choose(id: Int, choice: Choice) {
  skip if running

  match choice {
    :make(made) => match garden.record(id, made) {
      :as_advised => {}
      :as_own => toasts.show(
        "The advice had changed, so {made.tag.label()} is recorded as your own cut.",
        kind: :warning,
      )
      :not_standing => toasts.show(words.not_standing(made.tag, made.to), kind: :warning)
    }
    :keep(tag) => _ = garden.change(id, it => it.set_kept(tag, true))
    :reconsider(tag) => _ = garden.change(id, it => it.set_kept(tag, false))
    :take_back(made) => _ = garden.change(id, it => it.take_back(made.tag, to: made.to))
  }

  Window.focus("advice")
  await sleep(600ms)
}

pub view Cutting(id: Int, planting: Planting, plan: Plan, edit bearing: Int, on.done) {
  live steps = explanation.steps(plan)
  live current = @steps.get(plan.made_count)
  live scene = Scene {
    tree: plan.tree,
    gone: plan.made(),
    marked: if @current is some(step) { [step.cut] } else { [] },
    numbered: @steps.map(step => (step.number, step.cut)),
    focus: @current?.cut.tag,
  }

  <div class="bench">
    <div class="easel">
      <Viewer scene={@scene} label="The cuts on {planting.name}" bearing={edit @bearing}/>
    </div>
    <div class="panel">
      <section class="advice" id="advice" tabindex="-1" aria-label="The advice" aria-live="polite">
        if @current is some(step) {
          <NextCut step={step} count={@steps.size} on.choose={choose(id, value)}/>
        } else {
          <Finished plan={plan}/>
          <RenewalNote planting={planting}/>
          <button class="primary" on.click={on.done()}>"See the result, and what’s left"</button>
        }
      </section>
      <Gauge plan={plan}/>
      <Checklist steps={@steps} made_count={plan.made_count} on.choose={choose(id, value)}/>
      if plan.made_count == 0 and @current is not none {
        <small class="muted">
          "Choose a dry day between leaf fall and bud burst, and keep both feet on the ground."
        </small>
      }
      for branch in plan.tree.branches key branch.tag.label() {
        if not branch.is_kept or is_gone(plan.tree, branch.tag, plan.made()) { continue }
        <p class="kept">
          <Icon name={icons.heart}/>
          <span>"You’re keeping {branch.tag.label()}."</span>
          <button
            class="link"
            aria-label="Reconsider {branch.tag.label()}"
            on.click={choose(id, :reconsider(branch.tag))}
          >
            "Reconsider"
          </button>
        </p>
      }
    </div>
  </div>
}

view NextCut(step: Step, count: Int, on.choose: Choice) {
  live name = step.cut.tag.label()

  <p class="eyebrow">"Cut {step.number} of {count}"</p>
  <hgroup>
    <h2>"{words.order(step.cut)} It {words.fault(step.cut.reason)}."</h2>
    <p class="muted where">"Find it {words.whereabouts(step.branch)}."</p>
  </hgroup>
  <p class="why">
    {words.harm(step.cut.reason)}
    if words.stage(step.branch, step.cut) is some(stage) { " {stage}" }
    if step.alternative is some(other) { " {words.why_not(other)}" }
  </p>
  if words.canker(step.cut, step.cankered) is some(canker) { <p><strong>{canker}</strong></p> }
  <dl>
    <dt>"Takes"</dt>
    <dd>{words.taken(step)}</dd>
    <dt>"Lean"</dt>
    <dd>{words.change_of_lean(step.lean_before, step.lean_after)}</dd>
    <dt>"How"</dt>
    <dd>{words.method(step.branch, step.cut, step.cankered)}</dd>
  </dl>
  <div class="row">
    <button class="primary" on.click={on.choose(:make(step.cut))}>
      <Icon name={icons.scissors}/>"I’ve made this cut"
    </button>
    <button class="ghost" on.click={on.choose(:keep(step.cut.tag))}>
      "I’d rather keep {@name}"
    </button>
  </div>
}

view Finished(plan: Plan) {
  live damaged = faults.find(plan.remaining()).filter(fault => fault.reason.is_damage())

  if plan.cuts.is_empty() {
    <h2>"Nothing to cut this winter."</h2>
    <p>"No cut is both worth making and within the limit."</p>
  } else {
    <p class="eyebrow">"{plan.cuts.size.with_noun("cut", "cuts")} made"</p>
    <h2>"Put the saw away."</h2>
    <p>
      "That’s all for this winter. Leave the cuts unpainted, since they close best in the open air."
    </p>
  }
  if not @damaged.is_empty() {
    <p class="damage">
      "Some damage stays."
      for fault in @damaged key fault.tag.label() { " {words.finding(fault)}." }
    </p>
  }
}

view Checklist(steps: List<Step>, made_count: Int, on.choose: Choice) {
  <ol class="checklist" aria-label="This winter’s cuts">
    for step in steps {
      <li class.made={step.is_made} aria-current={if step.number == made_count + 1 { "step" }}>
        <span class="numeral">"{step.number}"</span>
        <span class="what">{words.title(step.cut)}</span>
        if step.number == made_count {
          <button
            class="link"
            aria-label="Undo cut {step.number}"
            on.click={on.choose(:take_back(step.cut))}
          >
            "Undo"
          </button>
        }
        <span class="share">{words.percent(step.share)}</span>
      </li>
    }
  </ol>
}

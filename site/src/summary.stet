// The last stage: the tree before and after, and the work that's left. It prints as a handout.
import icons { Icon }
import ./balance
import ./explanation
import ./gauge { Gauge }
import ./outlook
import ./picture { Scene, Season }
import ./plan { Plan }
import ./planting { Planting }
import ./renewal { RenewalNote }
import ./rose { Rose }
import ./viewer { Viewer }
import ./words

// On a tree with more branches than this, a tag for each would hide the cuts.
const most_tagged = 15

pub view Summary(planting: Planting, plan: Plan, edit bearing: Int) {
  var season = Season.winter

  live steps = explanation.steps(plan)
  live left = outlook.after(plan)
  live final_lean = balance.lean(plan.tree, plan.cuts)
  live before = Scene {
    tree: plan.tree,
    marked: plan.cuts,
    numbered: @steps.map(step => (step.number, step.cut)),
    has_few_tags: plan.tree.branches.size > most_tagged,
  }

  live after = Scene {
    tree: plan.tree,
    gone: plan.cuts,
    later: @left.next_winter.map(chore => chore.cut),
    season: @season,
  }

  <div class="pictures">
    <section class="before">
      <h2>"Before"</h2>
      <Viewer scene={@before} label="The tree before pruning" bearing={edit @bearing}/>
    </section>
    <section class="after">
      <h2>"After"</h2>
      <div class="segmented" role="group" aria-label="Season">
        for choice in Season.all {
          <button class="small" aria-pressed={choice == @season} on.click={@season = choice}>
            {choice.label}
          </button>
        }
      </div>
      <Viewer scene={@after} label="The tree after pruning" bearing={edit @bearing}/>
    </section>
  </div>
  <div class="notes">
    <section class="now">
      <h2>"This winter"</h2>
      if @steps.is_empty() { <p class="muted">"There’s nothing to cut."</p> }
      <ol>
        for step in @steps { <Entry step={step}/> }
      </ol>
      <Gauge plan={plan}/>
    </section>
    <div class="later">
      <section class="next-winter">
        <h2>"Next winter"</h2>
        <RenewalNote planting={planting}/>
        if @left.next_winter.is_empty() {
          <p class="muted">
            "No cut is waiting. Look the tree over again once its leaves have fallen."
          </p>
        }
        <ul>
          for chore in @left.next_winter key chore.cut.tag.label() {
            <Leftover title={words.chore(chore)} why={words.delay(chore.hold)}>
              if words.canker(chore.cut, chore.cankered) is some(canker) { <p>{canker}</p> }
            </Leftover>
          }
        </ul>
        if not @left.next_winter.is_empty() {
          <small class="muted">
            "These are blue in the picture. The tree will have grown by then, so the list may change."
          </small>
        }
      </section>
      if not @left.watch.is_empty() {
        <section class="watch">
          <h2>"Keep an eye on"</h2>
          <ul>
            for worry in @left.watch key worry.fault.tag.label() {
              <Leftover title={words.finding(worry.fault)} why={words.why_watched(worry)}/>
            }
          </ul>
        </section>
      }
    </div>
    <section class="balance">
      <h2>"Balance"</h2>
      <Rose plan={plan}/>
      <strong class="poise">{words.poise(@final_lean)}</strong>
      <p class="lean">
        "The lean {words.change_of_lean(balance.lean(plan.tree, []), @final_lean)}."
      </p>
      <small class="muted">
        "The dark part stays and the pale part goes. At 0% the sides weigh the same, and at 100% all the live wood is on one."
      </small>
      <button on.click={Window.print()}><Icon name={icons.printer}/>"Print this plan"</button>
    </section>
  </div>
}

view Entry(step: explanation.Step) {
  <li>
    <span class="numeral">"{step.number}"</span>
    <div>
      <strong>{words.title(step.cut)}</strong>
      if step.is_made { " " <span class="badge success">"Done"</span> }
      <p class="muted">"{words.whereabouts(step.branch)}. Takes {words.taken(step)}."</p>
      if words.canker(step.cut, step.cankered) is some(canker) { <p>{canker}</p> }
      if words.point(step.cut) is some(point) { <p class="point">{point}</p> }
      if words.stage(step.branch, step.cut) is some(stage) { <p class="stage">{stage}</p> }
      if not step.parted.is_empty() {
        <p class="check">
          "Check that {step.cut.tag.label()} no longer touches {words.tags(step.parted)}."
        </p>
      }
    </div>
  </li>
}

view Leftover(title: Str, why: Str, children: view()) {
  <li>
    <span class="bullet"></span>
    <div>
      <strong>{title}</strong>
      <p class="muted">{why}</p>
      children()
    </div>
  </li>
}

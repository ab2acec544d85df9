// Asks about one branch, a question at a time.
import ./answers
import ./branch { Branch }
import ./draft { Draft, Question }
import ./interview
import ./planting { Planting }
import ./tag { Tag }

table topic(question: Question) -> Str {
  :height    => "Start"
  :direction => "Direction"
  :size      => "Size"
  :health    => "Health"
  :rubbing   => "Rubbing"
}

fn asking(question: Question, tag: Tag) -> Text {
  match question {
    :height => if tag.parent() is some(parent) {
      "How far along {parent.label()} does it start?"
    } else {
      "How high does it leave the trunk?"
    }
    :direction => "Which way does it grow?"
    :size => "How big is it?"
    :health => "How does it look?"
    :rubbing => "Does it rub another branch?"
  }
}

table hint(question: Question) -> Str {
  :height    => "Slide until the drawing looks like your tree."
  :direction => "Your phone’s compass will find north. If you guess, stick to the same guess for every branch."
  :size      => "Leave out its side branches, which you can add afterward."
  :health    => "Choose the worst that you can see."
  :rubbing   => "Give it a gentle shake, and look for worn bark. Tick any that it touches, or none."
}

pub fn toggle_rub(id: Int, tag: Tag) {
  var draft = interview.draft_for(id) else return
  if draft.rubs.has(tag) { draft.rubs.retain(other => other != tag) } else { draft.rubs.push(tag) }
  interview.keep(id, draft)
}

pub view Questions(id: Int, planting: Planting, draft: Draft, on.finish) {
  live questions = draft.questions(planting)
  live position = @questions.find(draft.question) else 0
  live question = @questions[@position]
  live following = @questions.get(@position + 1)
  live tag = draft.branch.tag

  fn answer(branch: Branch) { interview.keep(id, Draft { ..draft, branch }) }

  fn ask(next: Question) {
    interview.keep(id, Draft { ..draft, question: next })
    Window.focus("question")
  }

  <form class="panel" on.submit={if @following is some(next) { ask(next) } else { on.finish() }}>
    <p class="eyebrow">
      if @tag.is_main() { "Main branch " } else { "Side branch " } {@tag.label()}
    </p>
    <div class="topics">
      for at, step in @questions key step.name {
        <button
          type="button"
          class="plain"
          class.answered={at <= @position}
          aria-current={if step == @question { "step" }}
          on.click={ask(step)}
        >
          {topic(step)}
        </button>
      }
    </div>
    <hgroup>
      <h2 id="question" tabindex="-1" autofocus>{asking(@question, @tag)}</h2>
      <p class="muted">{hint(@question)}</p>
    </hgroup>
    <div class="answer">
      match @question {
        :height => <answers.Height
          branch={draft.branch}
          most={draft.furthest_start(planting)}
          on.answer={answer(value)}
        />
        :direction => <answers.Heading branch={draft.branch} on.answer={answer(value)}/>
        :size => <answers.Bulk
          branch={draft.branch}
          side={planting.tree.furthest_side(@tag)}
          on.answer={answer(value)}
        />
        :health => <answers.Condition branch={draft.branch} on.answer={answer(value)}/>
        :rubbing => <answers.Rubbing
          neighbors={draft.neighbors(planting)}
          rubs={draft.rubs}
          on.toggle={toggle_rub(id, value)}
        />
      }
    </div>
    <div class="row">
      <button type="button" class="ghost" on.click={interview.discard(id)}>"Cancel"</button>
      <div class="row end">
        if not draft.is_new and @following is not none {
          <button type="button" on.click={on.finish()}>"Save {@tag.label()}"</button>
        }
        // Each question has its own button, so that the page drops the rest of a double press.
        <button class="primary" key={@question}>
          if @following is none { "Save {@tag.label()}" } else { "Next" }
        </button>
      </div>
    </div>
  </form>
}

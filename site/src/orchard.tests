// Follows one tree through several years, beside a model that's written from README.md. The model
// knows a branch by a number that's never reused, so it can't mistake a new one for an old one.
import ./advice
import ./branch { Branch }
import ./cut { Reason }
import ./draft
import ./helpers { Sketch, Slot }
import ./tag { Tag }

data Twig { number: Int, parent: Int?, branch: Branch }
data Tick { number: Int, made_room_for: Tag?, month: Int, was_live: Bool }

data Model {
  twigs: List<Twig> = [],
  rubs: List<(Int, Int)> = [],
  ticks: List<Tick> = [],
  limit: Int = 20,
  month: Int = 0,
  grown: Int = 0,
}

fn Model.find(self, tag: Tag) -> Twig? { @twigs.first_where(twig => twig.branch.tag == tag) }

// A twig's number, and those of all that it grows from.
fn Model.line(self, number: Int) -> List<Int> {
  parent = @twigs.first_where(twig => twig.number == number)?.parent else return [number]
  @line(parent) + [number]
}

fn Model.has_fallen(self, twig: Twig) -> Bool {
  @ticks.any(tick => @line(twig.number).has(tick.number))
}

fn Model.standing(self) -> List<Twig> { @twigs.filter(twig => not @has_fallen(twig)) }

fn Model.are_rubbing(self, one: Twig, other: Twig) -> Bool {
  @rubs.has((one.number, other.number)) or @rubs.has((other.number, one.number))
}

fn volume(twigs: [Twig]) -> Int {
  live_twigs = twigs.filter(twig => twig.branch.health != :dead)
  live_twigs.sum(twig => twig.branch.thickness.pow(2) * twig.branch.length)
}

fn Model.describe(edit self, branch: Branch, rubs: [Tag]) {
  number = @find(branch.tag)?.number else @grown
  parent = if branch.tag.parent() is some(tag) { @find(tag)?.number } else { none }
  @grown += 1
  @twigs.retain(twig => twig.number != number)
  @twigs.push(Twig { number, parent, branch })
  @rubs.retain(((one, other)) => one != number and other != number)
  for tag in rubs {
    if @find(tag)?.number is some(other) and other != number { @rubs.push((number, other)) }
  }
}

fn Model.falling_with(self, target: Twig) -> List<Twig> {
  @standing().filter(twig => @line(twig.number).has(target.number))
}

fn Model.allows(self, target: Twig, reason: Reason) -> Bool {
  falling = @falling_with(target)
  left = @standing().filter(twig => not falling.has(twig))
  if falling.any(twig => twig.branch.is_kept) { return false }
  if volume(falling) > 0 and volume(left) * 100 < volume(@twigs) * (100 - @limit) { return false }

  if reason is :rubbing(other) {
    if not left.any(twig => twig.branch.tag == other and @are_rubbing(target, twig)) {
      return false
    }
  }

  takes_spared = falling.any(twig => @ticks.any(tick => tick.made_room_for == twig.branch.tag))
  not takes_spared or reason is :dead | :cankered | :broken
}

fn Model.cut(edit self, target: Twig, reason: Reason) {
  made_room_for = if reason is :rubbing(other) | :crowding(other) { some(other) } else { none }
  was_live = volume(@falling_with(target)) > 0
  @ticks.push(Tick { number: target.number, made_room_for, month: @month, was_live })
}

fn Model.tick(edit self, next: Cut) -> Recorded {
  target = @standing().first_where(twig => twig.branch.tag == next.tag) else return :not_standing
  is_allowed = @allows(target, next.reason)
  @cut(target, if is_allowed { next.reason } else { :own })
  if is_allowed { :as_advised } else { :as_own }
}

fn Model.erase(edit self, tag: Tag) {
  target = @find(tag) else return
  if @has_fallen(target) or @ticks.any(tick => @line(tick.number).has(target.number)) { return }
  @twigs = @twigs.filter(twig => not @line(twig.number).has(target.number))
}

fn Model.wait(edit self, months: Int) {
  @month += months
  since = (@ticks.last_where(tick => tick.was_live) else (@ticks.first() else return)).month
  if @month - since >= 10 {
    @twigs = @standing()
    @ticks = []
  }
}

type Months = Int where 0 <= it <= 12

type Step =
  | sprout(on: Slot?, answers: Branch, rubs: Slot)
  | revise(Slot, answers: Branch, rubs: Slot)
  | erase(Slot)
  | keep(Slot, Bool)
  | follow_advice
  | cut_for_rub(Slot)
  | cut_for_damage(Slot)
  | cut_for_shape(Slot)
  | report(Slot)
  | undo
  | set_limit(Limit)
  | wait(Months)

type Steps = List<Step> where it.size <= 30

const id = 1

fn tree_in(orchard: Orchard) -> Planting { orchard.trees.get(id) else panic("it was planted") }

fn date_in(month: Int) -> Date {
  Date.of(2027 + month / 12, month % 12 + 1, 9) else panic("too late")
}

fn save(
  edit orchard: Orchard,
  edit model: Model,
  unsaved: draft.Draft?,
  answers: Branch,
  rub: Tag,
) {
  asked = unsaved else return
  branch = Branch { ..answers, tag: asked.branch.tag, is_kept: asked.branch.is_kept }
  answered = draft.Draft { ..asked, branch, rubs: [rub] }
  is_cut = model.twigs.any(
    twig => model.has_fallen(twig)
      and (twig.branch.tag == branch.tag or twig.branch.tag == branch.tag.parent())
  )
  is_too_short = model.find(branch.tag) is some(was)
    and branch.length != was.branch.length
    and model.twigs.any(twig => twig.parent == was.number and twig.branch.start > branch.length)
  is_refused = is_cut or is_too_short
  expect orchard.change(id, it => answered.save_to(edit it) is none) == is_refused
  if not is_refused { model.describe(branch, [rub]) }
}

fn tick_off(edit orchard: Orchard, edit model: Model, next: Cut) -> ignorable Recorded {
  recorded = orchard.record(id, next, date_in(model.month))
  expect recorded == model.tick(next)
  recorded
}

fn undo(edit orchard: Orchard, edit model: Model) {
  last = tree_in(orchard).made.last()?.cut.tag else return
  _ = orchard.change(id, it => it.take_back(last))
  model.ticks.pop()
}

fn take_step(edit orchard: Orchard, edit model: Model, step: Step) {
  tags = helpers.sketch_tags
  planting = tree_in(orchard)
  match step {
    :sprout(on, answers, rubs) => save(
      edit orchard,
      edit model,
      draft.sprouting(planting.tree, on.map(slot => tags[slot])),
      answers,
      tags[rubs],
    )
    :revise(slot, answers, rubs) =>
      save(edit orchard, edit model, draft.revising(planting.tree, tags[slot]), answers, tags[rubs])
    :erase(slot) => {
      _ = orchard.change(id, it => it.erase(tags[slot]))
      model.erase(tags[slot])
    }
    :keep(slot, is_kept) => {
      _ = orchard.change(id, it => it.set_kept(tags[slot], is_kept))
      if model.standing().first_where(twig => twig.branch.tag == tags[slot]) is some(chosen) {
        for edit twig in model.twigs {
          if twig == chosen { twig.branch.is_kept = is_kept }
        }
      }
    }
    :follow_advice => {
      plan = advice.advise(planting.tree, orchard.yearly_limit, made: planting.cuts())
      for next in plan.cuts[plan.made_count..] {
        expect orchard.record(id, next, date_in(model.month)) == :as_advised
        expect model.tick(next) == :as_advised
      }
    }
    :cut_for_rub(slot) => for other in tags {
      // A wrong partner's cut is taken back, so that the next partner is tried too.
      next = Cut { tag: tags[slot], reason: :rubbing(other) }
      if tick_off(edit orchard, edit model, next) == :as_own { undo(edit orchard, edit model) }
    }
    :cut_for_damage(slot) =>
      tick_off(edit orchard, edit model, Cut { tag: tags[slot], reason: :dead })
    :cut_for_shape(slot) =>
      tick_off(edit orchard, edit model, Cut { tag: tags[slot], reason: :upright })
    :report(slot) => {
      plan = advice.advise(planting.tree, orchard.yearly_limit, made: planting.cuts())
      target = model.standing().first_where(twig => twig.branch.tag == tags[slot])
      expect orchard.report(id, tags[slot], date_in(model.month)) == (target is not none)
      if target is some(twig) {
        model.cut(twig, plan.cuts.last_where(it => it.tag == tags[slot])?.reason else :own)
      }
    }
    :undo => undo(edit orchard, edit model)
    :set_limit(percent) => {
      orchard.set_limit(percent)
      model.limit = percent
    }
    :wait(months) => {
      model.wait(months)
      today = date_in(model.month)
      _ = orchard.change(id, it => it.start_new_year(today))
    }
  }
}

test "over the years, a saved tree agrees with a plain model" (sketch: Sketch, steps: Steps) {
  var orchard = Orchard(), model = Model {}
  expect orchard.plant() == id
  start = sketch.tree()
  for branch in start.branches {
    rubs = start.rubbed_by(branch.tag)
    expect orchard.change(id, it => it.describe(branch, rubs)) == true
    model.describe(branch, rubs)
  }

  for step in steps {
    take_step(edit orchard, edit model, step)
    orchard = json.decode<Orchard>(json.encode(orchard))

    planting = tree_in(orchard)
    left = cut.tree_after(planting.tree, planting.cuts())
    standing = model.standing().sorted_by(twig => twig.branch.tag)
    expect left.branches.sorted_by(branch => branch.tag) == standing.map(twig => twig.branch)
    expect (left.live_wood(), planting.tree.live_wood()) == (volume(standing), volume(model.twigs))
    for twig in standing {
      rubbed = standing.filter(other => model.are_rubbing(twig, other))
      expect left.rubbed_by(twig.branch.tag) == rubbed.map(other => other.branch.tag)
    }
  }
}

// Follows one tree through several years, beside a model that's written from README.md. The model
// knows a branch by a number that's never reused, so it can't mistake a new one for an old one.
import ./advice
import ./backup
import ./branch { Branch, Centimeters }
import ./cut { Reason }
import ./draft
import ./helpers { Sketch, Slot }
import ./tag { Tag }

data Twig { number: Int, parent: Int?, branch: Branch }

data Tick {
  number: Int,
  to: Centimeters?,
  is_advised: Bool,
  spared: List<Tag>,
  month: Int,
  was_live: Bool,
}

// How much of a branch was left by a year whose rest began in `month`.
data Scar { branch: Branch, left: Int, month: Int }

data Model {
  twigs: List<Twig> = [],
  rubs: List<(Int, Int)> = [],
  ticks: List<Tick> = [],
  scars: List<Scar> = [],
  limit: Int = 20,
  month: Int = 0,
  grown: Int = 0,
}

fn Model.find(self, tag: Tag) -> Twig? { @twigs.first_where(twig => twig.branch.tag == tag) }

// A twig's number, and those of all that it grows from.
fn Model.line(self, number: Int) -> List<Int> {
  parent = @twigs.first_where(twig => twig.number == number)?.parent else return [number]
  @line(parent) + [number]
}

fn Model.has_fallen(self, twig: Twig) -> Bool {
  if @ticks.any(tick => tick.number == twig.number and tick.to is none) { return true }
  parent = @twigs.first_where(other => other.number == twig.parent) else return false
  @has_fallen(parent) or @is_beyond_end(parent.number, twig.branch.start)
}

fn Model.is_beyond_end(self, number: Int, start: Int) -> Bool {
  @ticks.any(tick => tick.number == number and tick.to is some(end) and start > end)
}

fn Model.is_ticked(self, twig: Twig) -> Bool { @ticks.any(tick => tick.number == twig.number) }

fn Model.standing(self) -> List<Twig> {
  var left = @twigs.filter(twig => not @has_fallen(twig))
  for edit twig in left {
    end = @ticks.last_where(tick => tick.number == twig.number)?.to else continue
    if end <= twig.branch.damage_at {
      twig.branch.damage_at = 0
      if twig.branch.health != :dead { twig.branch.health = :sound }
    }

    twig.branch.length = end
  }

  left
}

fn Model.length_of(self, tag: Tag) -> Int {
  @standing().first_where(twig => twig.branch.tag == tag)?.branch.length else 0
}

fn Model.are_rubbing(self, one: Twig, other: Twig) -> Bool {
  if @is_ticked(one) or @is_ticked(other) { return false }
  @rubs.has((one.number, other.number)) or @rubs.has((other.number, one.number))
}

fn volume(twigs: [Twig]) -> Int {
  live_twigs = twigs.filter(twig => twig.branch.health != :dead)
  live_twigs.sum(twig => twig.branch.thickness.pow(2) * twig.branch.length)
}

fn Model.describe(edit self, branch: Branch, rubs: [Tag]) {
  number = @find(branch.tag)?.number else @grown
  parent = if branch.tag.parent() is some(tag) { @find(tag)?.number } else { none }
  @grown += 1
  @twigs.retain(twig => twig.number != number)
  @twigs.push(Twig { number, parent, branch })
  @rubs.retain(((one, other)) => one != number and other != number)
  for tag in rubs {
    if @find(tag)?.number is some(other) and other != number { @rubs.push((number, other)) }
  }
}

fn Model.refuses(self, branch: Branch) -> Bool {
  is_cut = @twigs.any(
    twig => @has_fallen(twig)
      and (twig.branch.tag == branch.tag or twig.branch.tag == branch.tag.parent())
  )
  is_shortened = @find(branch.tag) is some(twig) and @is_ticked(twig)
  is_in_the_air = branch.tag.parent() is some(tag)
    and @find(tag) is some(parent)
    and @is_beyond_end(parent.number, branch.start)
  is_too_short = @find(branch.tag) is some(was)
    and branch.length != was.branch.length
    and @twigs.any(twig => twig.parent == was.number and twig.branch.start > branch.length)
  is_cut or is_shortened or is_in_the_air or is_too_short
}

// The twig that a cut is on, if the wood that it takes is standing.
fn Model.target(self, next: Cut) -> Twig? {
  @standing()
    .first_where(twig => twig.branch.tag == next.tag and twig.branch.length > (next.to else 0))
}

fn Model.allows(self, target: Twig, next: Cut) -> Bool {
  var after = copy self
  after.cut(target, next)
  left = after.standing()
  harmed = @standing().filter(twig => not left.has(twig))
  if harmed.any(twig => twig.branch.is_kept) { return false }
  if volume(left) < volume(@standing()) and volume(left) * 100 < volume(@twigs) * (100 - @limit) {
    return false
  }

  if next.reason is :rubbing(other) {
    if not left.any(twig => twig.branch.tag == other and @are_rubbing(target, twig)) {
      return false
    }
  }

  if next.reason is :crowding(other) and @find(other) is some(crowded) {
    if @ticks.any(tick => tick.number == crowded.number and tick.to is not none) { return false }
  }

  if next.to is some(end) {
    is_sound = left.any(twig => twig.number == target.number and twig.branch.health == :sound)
    if end < 20 or not (is_sound or next.is_stage) { return false }
  }

  if @ticks.any(tick => tick.number == target.number and tick.is_advised) { return false }
  takes_spared = harmed.any(twig => @ticks.any(tick => {
    is_at_cut =
      twig.number == tick.number or (twig.parent == tick.number and twig.branch.start == tick.to)
    tick.spared.has(twig.branch.tag) or (tick.is_advised and is_at_cut)
  }))

  not takes_spared or next.reason is :dead | :cankered | :broken
}

fn Model.cut(edit self, target: Twig, next: Cut) {
  var spared = List<Tag>()
  if next.reason is :rubbing(other) | :crowding(other) { spared.push(other) }
  if next.back_to is some(side) { spared.push(side) }
  @add(Tick {
    number: target.number,
    to: next.to,
    is_advised: next.reason != :own,
    spared,
    month: @month,
    was_live: false,
  })
}

fn Model.add(edit self, tick: Tick) {
  before = volume(@standing())
  @ticks.push(tick)
  @ticks[@ticks.size - 1].was_live = volume(@standing()) < before
}

fn Model.tick(edit self, next: Cut) -> Recorded {
  target = @target(next) else return :not_standing
  is_allowed = @allows(target, next)
  @cut(target, if is_allowed { next } else { Cut { tag: next.tag, reason: :own, to: next.to } })
  if is_allowed { :as_advised } else { :as_own }
}

fn Model.erase(edit self, tag: Tag) {
  target = @find(tag) else return
  if @has_fallen(target) or @ticks.any(tick => @line(tick.number).has(target.number)) { return }
  @twigs = @twigs.filter(twig => not @line(twig.number).has(target.number))
}

fn Model.wait(edit self, months: Int) {
  @month += months
  @renew_by(@month)
}

fn Model.renew_by(edit self, month: Int) {
  latest = @ticks.filter(tick => tick.was_live).max_by(tick => tick.month)
  since = (latest else (@ticks.first() else return)).month
  if month - since >= 10 {
    for twig in @twigs {
      left = @length_of(twig.branch.tag)
      if left < twig.branch.length {
        @scars.push(Scar { branch: twig.branch, left, month: since })
      }
    }

    @rubs = @rubs.filter(
      ((one, other)) => not @ticks.any(tick => tick.number == one or tick.number == other)
    )
    @twigs = @standing()
    @ticks = []
  }
}

fn Model.keep(edit self, tag: Tag, is_kept: Bool) {
  chosen = @standing().first_where(twig => twig.branch.tag == tag) else return
  for edit twig in @twigs {
    if twig.number == chosen.number { twig.branch.is_kept = is_kept }
  }
}

// Whether this has the scar of a cut that was made in `month`, or of a later or a deeper one.
fn Model.knows(self, tag: Tag, left: Int, month: Int) -> Bool {
  @scars.any(scar => scar.branch.tag == tag and scar.left <= left and month < scar.month + 10)
}

fn Model.tag_of(self, tick: Tick) -> Tag {
  @twigs.first_where(twig => twig.number == tick.number)?.branch.tag
    else panic("it can't be erased")
}

// Whether this copy's cuts would take one of a tree's twigs.
fn Model.takes_from(self, tree: Model, twig: Twig) -> Bool {
  ticks = @ticks.filter_map(tick => Tick { ..tick, number: try tree.find(@tag_of(tick))?.number })
  Model { ..tree, ticks }.has_fallen(twig)
}

// Makes history of the cuts that are scars on a tree.
fn Model.catch_up(edit self, tree: Model) {
  over = @ticks.filter(tick => tree.knows(@tag_of(tick), tick.to else 0, tick.month))
  @twigs = Model { ..self, ticks: over }.standing()
  @rubs.retain(((one, other)) => not over.any(tick => tick.number == one or tick.number == other))
  @ticks =
    @ticks.filter(tick => not over.has(tick) and @twigs.any(twig => twig.number == tick.number))
}

// A copy knows branches only by their tags. Returns false if it's refused.
fn Model.go_back(edit self, take saved: Model) -> Bool {
  var renewed = copy self
  renewed.renew_by(saved.month)
  unknown = renewed.scars.filter(scar => not saved.knows(scar.branch.tag, scar.left, scar.month))
  if unknown.any(scar => saved.length_of(scar.branch.tag) > scar.left) { return false }

  @renew_by(saved.month)
  if @ticks.first() is some(first) { saved.renew_by(first.month) }
  if @twigs.any(
    twig => twig.branch.is_kept
      and (saved.takes_from(self, twig)
        or (saved.find(twig.branch.tag) is some(there) and saved.has_fallen(there)))
  ) {
    if @ticks.is_empty() { saved.renew_by(@month) }
    saved.catch_up(self)
  }

  felled = saved.scars.filter(scar => scar.left == 0 and not @knows(scar.branch.tag, 0, scar.month))
  gone = @standing().filter(twig => felled.any(scar => {
    (scar.branch.tag, scar.branch.start, scar.branch.direction)
      == (twig.branch.tag, twig.branch.start, twig.branch.direction)
  }))

  @scars += saved.scars.filter(scar => not @scars.has(scar))
  kept = (@twigs + saved.twigs).filter(twig => twig.branch.is_kept)
  extra = kept.filter(
    twig => saved.find(twig.branch.tag) is none
      and not gone.any(it => @line(twig.number).has(it.number))
  )
  staying = @twigs.filter(
    twig => saved.find(twig.branch.tag) is none
      and extra.any(it => @line(it.number).has(twig.number))
  )
  if @ticks.is_empty() and extra.is_empty() {
    (@twigs, @rubs, @grown) = (saved.twigs, saved.rubs, max(@grown, saved.grown))
  } else {
    for twig in copy @twigs {
      if saved.find(twig.branch.tag) is none and not staying.has(twig) { @erase(twig.branch.tag) }
    }

    // This is more rounds than a tree has levels, so the order can't matter.
    for _ in 0..6 {
      for twig in saved.twigs { @answer_as(saved, twig, staying) }
    }
  }

  for twig in kept { @keep(twig.branch.tag, true) }
  for tick in saved.ticks {
    tag = saved.twigs.first_where(twig => twig.number == tick.number)?.branch.tag else continue
    target = @target(Cut { tag, reason: :own, to: tick.to }) else continue
    @add(Tick { ..tick, number: target.number })
  }

  true
}

fn Model.lists_rub(self, one: Tag, other: Tag) -> Bool {
  (some(first), some(second)) = (@find(one), @find(other)) else return false
  @rubs.has((first.number, second.number)) or @rubs.has((second.number, first.number))
}

fn Model.answer_as(edit self, saved: Model, twig: Twig, staying: [Twig]) {
  if twig.branch.tag.parent() is some(parent) {
    here = @find(parent) else return
    if saved.find(parent) is some(there)
        and saved.has_fallen(there)
        and not saved.takes_from(self, here) {
      return
    }
  }

  if @refuses(twig.branch) { return }

  // A branch that's been cut or has to stay keeps its answers, and its rubs are among them.
  rubbed = @twigs.filter(other => if @has_fallen(other) or @is_ticked(other) or staying.has(other) {
    @lists_rub(twig.branch.tag, other.branch.tag)
  } else {
    saved.lists_rub(twig.branch.tag, other.branch.tag)
  })

  @describe(twig.branch, rubbed.map(other => other.branch.tag))
}

type Months = Int where 0 <= it <= 12

type Step =
  | sprout(on: Slot?, answers: Branch, rubs: Slot)
  | revise(Slot, answers: Branch, rubs: Slot)
  | erase(Slot)
  | keep(Slot, Bool)
  | follow_advice
  | cut_for_rub(Slot)
  | cut_for_room(Slot, Slot)
  | cut_for_damage(Slot)
  | cut_for_shape(Slot)
  | shorten(Slot, to: Centimeters, is_stage: Bool)
  | report(Slot, to: Centimeters?)
  | undo
  | set_limit(Limit)
  | wait(Months)
  | save_copy
  | go_back

type Steps = List<Step> where it.size <= 30

const id = 1

fn tree_in(orchard: Orchard) -> Planting { orchard.trees.get(id) else panic("it was planted") }

fn date_in(month: Int) -> Date {
  Date.of(2027 + month / 12, month % 12 + 1, 9) else panic("too late")
}

fn save(
  edit orchard: Orchard,
  edit model: Model,
  unsaved: draft.Draft?,
  answers: Branch,
  rub: Tag,
) {
  asked = unsaved else return
  branch = Branch { ..answers, tag: asked.branch.tag, is_kept: asked.branch.is_kept }
  answered = draft.Draft { ..asked, branch, rubs: [rub] }
  is_refused = model.refuses(branch)
  expect orchard.change(id, it => answered.save_to(edit it) is none) == is_refused
  if not is_refused { model.describe(branch, [rub]) }
}

fn tick_off(edit orchard: Orchard, edit model: Model, next: Cut) -> ignorable Recorded {
  recorded = orchard.record(id, next, date_in(model.month))
  expect recorded == model.tick(next)
  recorded
}

fn undo(edit orchard: Orchard, edit model: Model) {
  last = tree_in(orchard).made.last()?.cut else return
  _ = orchard.change(id, it => it.take_back(last.tag, to: last.to))
  model.ticks.pop()
}

// The latest copy, and the model as it was then.
data Shelf { file: Text, model: Model }

fn shelve(edit orchard: Orchard, model: Model) -> Shelf {
  saved =
    orchard.back_up(id, "mark {model.month}", date_in(model.month)) else panic("it was planted")
  Shelf { file: saved.written(), model }
}

fn take_step(edit orchard: Orchard, edit model: Model, edit shelf: Shelf, step: Step) {
  tags = helpers.sketch_tags
  planting = tree_in(orchard)
  match step {
    :sprout(on, answers, rubs) => save(
      edit orchard,
      edit model,
      draft.sprouting(planting.tree, on.map(slot => tags[slot])),
      answers,
      tags[rubs],
    )
    :revise(slot, answers, rubs) =>
      save(edit orchard, edit model, draft.revising(planting.tree, tags[slot]), answers, tags[rubs])
    :erase(slot) => {
      _ = orchard.change(id, it => it.erase(tags[slot]))
      model.erase(tags[slot])
    }
    :keep(slot, is_kept) => {
      _ = orchard.change(id, it => it.set_kept(tags[slot], is_kept))
      model.keep(tags[slot], is_kept)
    }
    :follow_advice => {
      plan = advice.advise(planting.tree, orchard.yearly_limit, made: planting.cuts())
      for next in plan.cuts[plan.made_count..] {
        expect orchard.record(id, next, date_in(model.month)) == :as_advised
        expect model.tick(next) == :as_advised
      }
    }
    :cut_for_rub(slot) => for other in tags {
      // A wrong partner's cut is taken back, so that the next partner is tried too.
      next = Cut { tag: tags[slot], reason: :rubbing(other) }
      if tick_off(edit orchard, edit model, next) == :as_own { undo(edit orchard, edit model) }
    }
    :cut_for_room(slot, other) =>
      tick_off(edit orchard, edit model, Cut { tag: tags[slot], reason: :crowding(tags[other]) })
    :cut_for_damage(slot) =>
      tick_off(edit orchard, edit model, Cut { tag: tags[slot], reason: :dead })
    :cut_for_shape(slot) =>
      tick_off(edit orchard, edit model, Cut { tag: tags[slot], reason: :upright })
    :shorten(slot, to, is_stage) =>
      tick_off(edit orchard, edit model, Cut { tag: tags[slot], reason: :broken, to, is_stage })
    :report(slot, to) => {
      plan = advice.advise(planting.tree, orchard.yearly_limit, made: planting.cuts())
      own = Cut { tag: tags[slot], reason: :own, to }
      target = model.target(own)
      expect orchard.report(id, own.tag, date_in(model.month), to: to) == (target is not none)
      if target is some(twig) {
        model.cut(twig, plan.cuts.last_where(it => it.tag == own.tag and it.to == to) else own)
      }
    }
    :undo => undo(edit orchard, edit model)
    :set_limit(percent) => {
      orchard.set_limit(percent)
      model.limit = percent
    }
    :wait(months) => {
      model.wait(months)
      today = date_in(model.month)
      _ = orchard.change(id, it => it.start_new_year(today))
    }
    :save_copy => shelf = shelve(edit orchard, model)
    :go_back => {
      saved = backup.read_from(shelf.file)
      expect orchard.adopt(saved) is none
      if model.go_back(shelf.model) {
        expect orchard.restore(saved, date_in(model.month)) == id
      } else {
        expect orchard.restore(saved, date_in(model.month)) fails backup.Flaw.outdated(_)
      }
    }
  }
}

test "over the years, a saved tree agrees with a plain model" (sketch: Sketch, steps: Steps) {
  var orchard = Orchard(), model = Model {}
  expect orchard.plant() == id
  start = sketch.tree()
  for branch in start.branches {
    rubs = start.rubbed_by(branch.tag)
    expect orchard.change(id, it => it.describe(branch, rubs)) == true
    model.describe(branch, rubs)
  }

  var shelf = shelve(edit orchard, model)
  for step in steps {
    take_step(edit orchard, edit model, edit shelf, step)
    expect orchard.yearly_limit == model.limit and orchard.trees.size == 1
    orchard = json.decode<Orchard>(json.encode(orchard))

    planting = tree_in(orchard)
    left = cut.tree_after(planting.tree, planting.cuts())
    standing = model.standing().sorted_by(twig => twig.branch.tag)
    expect left.branches.sorted_by(branch => branch.tag) == standing.map(twig => twig.branch)
    expect (left.live_wood(), planting.tree.live_wood()) == (volume(standing), volume(model.twigs))
    expect cut.live_wood_gone(planting.tree, planting.cuts())
      == volume(model.twigs) - volume(standing)
    for twig in standing {
      rubbed = standing.filter(other => model.are_rubbing(twig, other))
      expect left.rubbed_by(twig.branch.tag) == rubbed.map(other => other.branch.tag)
    }
  }
}

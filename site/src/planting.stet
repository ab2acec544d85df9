// One tree in the garden, with the cuts that have been made on it this year. The cut branches stay
// in `tree` until the year is over, so that they go on counting toward the limit.
import json { Json }
import time { Date }
import ./advice
import ./branch { Branch, Centimeters }
import ./cut { Cut, is_cut, is_gone, removed, whole }
import ./limit { Limit }
import ./loss { Loss, is_among }
import ./plan { Plan, is_fair }
import ./tag { Tag }
import ./tree { Tree }

// This is short enough to prune every winter, and long enough to put a summer in between, in
// either hemisphere.
pub const months_of_rest = 10

pub data Made { cut: Cut, on: Date }

pub type Planting {
  pub name: Text,
  pub readonly tree: Tree,
  pub readonly made: List<Made> = [],
  // What earlier years' cuts took, so that an old copy can't bring it back.
  pub readonly past: List<Loss> = [],
}
  // allow(slow-guard): A young tree has a few dozen branches.
  claim every made in @made { @tree.has(made.cut.tag) }
  // Only Undo and the new year hand wood back, whatever methods are added later.
  claim every pub method except [take_back, start_new_year] {
    @made.starts_with(old @made) and wood_cut(@tree, @made) >= wood_cut(old @tree, old @made)
  }
  claim every pub method { @past.starts_with(old @past) }

pub spec fn wood_cut(tree: Tree, made: [Made]) -> Int { removed(tree, made.map(it => it.cut)) }

pub Planting is Json

pub fn Planting.new(name: Str, tree: Tree = Tree()) -> Planting { Planting { name, tree } }

pub fn Planting.cuts(self) -> List<Cut> {
  claim result.size == @made.size and every at, made in @made { result[at] == made.cut }

  @made.map(made => made.cut)
}

// A branch as this year's cuts leave it, or none if it isn't standing.
pub fn Planting.standing(self, tag: Tag) -> Branch? { cut.branch_after(@tree, tag, @cuts()) }

// Whether a branch has been taken or shortened this year.
pub fn Planting.is_cut(self, tag: Tag) -> Bool { is_cut(@tree, tag, @cuts()) }

// Whether there's still wood to take by shortening a branch `to` a length, or else by taking it
// off.
pub fn Planting.can_cut(self, tag: Tag, to: Centimeters?) -> Bool {
  cut.is_there(@tree, @cuts(), Cut { tag, reason: :own, to })
}

// The harm is wood that's really cut and isn't counted. So once the owner says that she's cut a
// branch, the year's total is what it was, plus all that was standing beyond that cut.
pub spec fn is_counted(was: Planting, now: Planting, tag: Tag, to: Centimeters?) -> Bool {
  made = Cut { tag, reason: :own, to }
  fallen = was.tree.branches.sum(branch => cut.beyond(was.tree, branch, was.cuts(), made))
  if was.can_cut(tag, to) {
    not now.can_cut(tag, to)
      and removed(now.tree, now.cuts()) == removed(was.tree, was.cuts()) + fallen
  } else {
    removed(now.tree, now.cuts()) == removed(was.tree, was.cuts())
  }
}

pub type Recorded = as_advised | as_own | not_standing

// Ticks off a cut, whose advice may be out of date. If the cut now breaks a rule, the wood has gone
// all the same, so it's counted as the owner's own.
pub fn Planting.record(edit self, next: Cut, limit: Limit, today: Date) -> Recorded {
  claim (result == :as_advised) == is_fair(old @tree, limit, old @cuts(), next)
  claim (result == :not_standing) == not (old self).can_cut(next.tag, next.to)
  claim identical(@tree, old @tree)
  claim @made == made_after(old @made, next, result, today)
  claim is_counted(old self, self, next.tag, next.to)
  claim if result == :as_advised {
    removed(@tree, @cuts()) * 100 <= whole(@tree) * limit
      or removed(@tree, @cuts()) == removed(@tree, old @cuts())
  }

  // However old the advice was, one rub is never the reason for both branches.
  claim every made in old @made {
    if next.reason is :rubbing(other) and (made.cut.tag == other or made.cut.tag == next.tag) {
      result != :as_advised
    }
  }

  if not @can_cut(next.tag, next.to) { return :not_standing }
  is_allowed = Plan(@tree, limit, made: @cuts()).refusal(next) is none
  own = Cut { tag: next.tag, reason: :own, to: next.to }
  @count(if is_allowed { next } else { own }, today)
  if is_allowed { :as_advised } else { :as_own }
}

fn Planting.count(edit self, next: Cut, today: Date) {
  proved require @can_cut(next.tag, next.to)
  claim identical(@tree, old @tree) and @made == old @made + [Made { cut: next, on: today }]
  claim @cuts() == old @cuts() + [next]
  claim is_counted(old self, self, next.tag, next.to)
  claim removed(@tree, @cuts()) >= removed(@tree, old @cuts())

  spec earlier = @cuts()
  proof cut.each_cut_counts_once(@tree, earlier, next)

  @made.push(Made { cut: next, on: today })
}

// What claims mean by each way that a cut is recorded.
pub spec fn made_after(before: [Made], next: Cut, recorded: Recorded, today: Date) -> [Made] {
  match recorded {
    :as_advised => before + [Made { cut: next, on: today }]
    :as_own => before + [Made { cut: Cut { tag: next.tag, reason: :own, to: next.to }, on: today }]
    :not_standing => before
  }
}

// Counts a cut that the owner has made, whatever the rules say. It has a reason only if this
// winter's advice lists exactly that cut. Returns false if the wood isn't standing.
pub fn Planting.report(
  edit self,
  tag: Tag,
  limit: Limit,
  today: Date,
  to: Centimeters? = none,
) -> Bool {
  claim result == (old self).can_cut(tag, to)
  claim identical(@tree, old @tree) and is_counted(old self, self, tag, to)
  claim if result {
    @made.last() is some(last)
      and @made == old @made + [last]
      and last.on == today
      and is_as_reported(old self, limit, tag, to, last.cut)
  } else {
    @made == old @made
  }

  if not @can_cut(tag, to) { return false }
  plan = advice.advise(@tree, limit, made: @cuts())
  advised = plan.cuts[plan.made_count..].first_where(next => next.tag == tag and next.to == to)
  @count(advised else Cut { tag, reason: :own, to }, today)
  true
}

// What claims mean by the cut that a report of `tag` should record.
pub spec fn is_as_reported(
  was: Planting,
  limit: Limit,
  tag: Tag,
  to: Centimeters?,
  recorded: Cut,
) -> Bool {
  advised = advice.advise(was.tree, limit, made: was.cuts()).cuts[was.made.size..]
  recorded.tag == tag
    and recorded.to == to
    and if advised.any(next => next.tag == tag and next.to == to) {
      advised.has(recorded)
    } else {
      recorded == Cut { tag, reason: :own, to }
    }
}

// For a cut that was recorded by mistake. Only the latest one can be taken back.
pub fn Planting.take_back(edit self, tag: Tag, to: Centimeters? = none) {
  spec before = old @made
  claim identical(@tree, old @tree)
  claim @made
    == if before.last() is some(last) and last.cut.tag == tag and last.cut.to == to {
      before[..before.size - 1]
    } else {
      before[..]
    }

  // Every other cut goes on counting toward the limit, even one on the same branch.
  claim every made in before {
    (made.cut.tag == tag and made.cut.to == to) or @made.has(made)
  }

  if @made.last() is some(last) and last.cut.tag == tag and last.cut.to == to { @made.pop() }
}

// Whether these answers put a side branch beyond the end of a branch that's been shortened.
pub fn Planting.is_beyond_end(self, branch: Branch) -> Bool {
  @cuts().any(cut => cut.tag == branch.tag.parent() and cut.to is some(end) and branch.start > end)
}

// Whether these answers set a length that ends before a side branch starts, even one that has been
// cut. Earlier versions could save such a length, and leaving it as it is isn't setting it.
pub fn Planting.is_too_short(self, branch: Branch) -> Bool {
  claim result
    == (@tree.get(branch.tag)?.length != branch.length and any side in @tree.branches {
      side.tag.parent() == branch.tag and side.start > branch.length
    })

  side = @tree.furthest_side(branch.tag) else return false
  side.start > branch.length and @tree.get(branch.tag)?.length != branch.length
}

// Saves the answers about a branch. Returns false if it has been taken or shortened, has nothing to
// grow from, or is too short.
pub fn Planting.describe(edit self, branch: Branch, rubs: [Tag]) -> Bool {
  spec has_parent = if branch.tag.parent() is some(parent) { old @tree.has(parent) } else { true }
  claim result
    == (has_parent
      and not is_cut(old @tree, branch.tag, @cuts())
      and not (old self).is_beyond_end(branch)
      and not (old self).is_too_short(branch))
  claim @made == old @made and removed(@tree, @cuts()) == removed(old @tree, @cuts())
  claim if result { @tree.branches.has(branch) } else { identical(self, old self) }

  // What's saved is standing, so it isn't beyond the end of a shortened branch.
  claim if result { not is_cut(@tree, branch.tag, @cuts()) }

  // It rubs just the branches that were ticked, whatever had its tag before.
  claim if result {
    every other: Tag {
      @tree.are_rubbing(branch.tag, other)
        == (rubs.has(other) and other != branch.tag and @tree.has(other))
    }
  }

  claim are_others_alike(old @tree, @tree, branch.tag)

  if @is_cut(branch.tag) or @is_beyond_end(branch) or @is_too_short(branch) { return false }

  spec before = @tree
  if not @tree.put(branch) { return false }
  @tree.set_rubs(branch.tag, rubs)
  prove every made in @cuts() {
    every tag: Tag { made.takes(@tree, tag) == made.takes(before, tag) }
  }

  prove every other in before.branches {
    cut.lost(@tree, other, @cuts()) == cut.lost(before, other, @cuts())
  }

  true
}

// Every branch but the one with `tag` is still there, just as it was.
pub spec fn are_others_alike(before: Tree, after: Tree, tag: Tag) -> Bool {
  every was in before.branches { was.tag == tag or after.branches.has(was) }
}

pub fn Planting.set_kept(edit self, tag: Tag, is_kept: Bool) {
  claim @made == old @made and @tree.rubs == old @tree.rubs
  claim removed(@tree, @cuts()) == removed(old @tree, @cuts())
  claim every was in old @tree.branches {
    is_chosen = was.tag == tag and not is_gone(old @tree, tag, @cuts())
    @tree.branches.has(if is_chosen { Branch { ..was, is_kept } } else { was })
  }

  if @tree.get(tag) is some(branch) and not is_gone(@tree, tag, @cuts()) {
    _ = @tree.put(Branch { ..branch, is_kept })
  }
}

// Erasing a branch that has been cut, or that carries a cut, would hand its wood back to the limit.
pub fn Planting.can_erase(self, tag: Tag) -> Bool {
  not @made.any(made => made.cut.takes(@tree, tag) or tag.carries(made.cut.tag))
}

// For a branch that was described by mistake.
pub fn Planting.erase(edit self, tag: Tag) {
  spec is_clear = every made in old @made {
    not made.cut.takes(old @tree, tag) and not tag.carries(made.cut.tag)
  }

  claim @made == old @made and removed(@tree, @cuts()) == removed(old @tree, @cuts())
  claim if is_clear {
    @tree.branches == (old @tree.branches).filter(branch => not tag.carries(branch.tag))
  } else {
    identical(self, old self)
  }

  if @can_erase(tag) { @tree.remove([tag]) }
}

// Whether this tree has the wood of a loss standing, and no record by which it could be new wood.
pub fn Planting.has_missed(self, loss: Loss) -> Bool {
  spec is_known = any known in @past {
    known.branch.tag == loss.branch.tag
      and (known.left else 0) <= (loss.left else 0)
      and (known == loss or loss.on < known.year_end)
  }

  // Only a record of as much wood, from a year that hadn't ended, lets standing wood pass.
  claim if @can_cut(loss.branch.tag, loss.left) { result or is_known } else { not result }
  claim if @past.has(loss) { not result }

  @can_cut(loss.branch.tag, loss.left)
    and not @past.has(loss)
    and not is_among(@past, loss.branch.tag, loss.left, loss.on)
}

// Whether a copy shows that a branch here fell in an earlier year, unheard of. A branch that starts
// elsewhere or points another way only shares its tag with the one that fell.
pub fn Planting.has_fallen_in(self, saved: Planting, tag: Tag) -> Bool {
  saved.past.any(loss => {
    loss.left is none
      and loss.branch.tag.carries(tag)
      and @has_missed(loss)
      and @tree.get(loss.branch.tag) is some(here)
      and (here.start, here.direction) == (loss.branch.start, loss.branch.direction)
  })
}

// Whether a copy's cuts would take a branch that's kept here, where it starts in either tree.
pub fn Planting.keeps_any_cut_in(self, saved: Planting) -> Bool {
  @tree.branches.any(branch => {
    branch.is_kept
      and (is_gone(@tree, branch.tag, saved.cuts())
        or is_gone(saved.tree, branch.tag, saved.cuts()))
  })
}

// This tree, once the cuts that are already in another's past have been taken off it for good.
pub fn Planting.caught_up_with(take self, other: Planting) -> Planting {
  over = @made.filter(made => is_among(other.past, made.cut.tag, made.cut.to, made.on))
  tree = cut.tree_after(@tree, over.map(made => made.cut))
  Planting {
    ..self,
    tree,
    made: @made.filter(made => not over.has(made) and tree.has(made.cut.tag)),
  }
}

// Goes back to a copy of this tree from the same year. A cut is a fact wherever it was recorded, so
// the cuts here stay, and the copy's others follow them. A branch that either keeps is kept.
pub fn Planting.restore(edit self, saved: Planting) {
  claim @name == saved.name

  // With nothing cut here, and nothing kept that the copy lacks, every branch has its answers.
  spec has_all_kept = every was in old @tree.branches { saved.tree.has(was.tag) or not was.is_kept }
  claim if (old @made).is_empty() and has_all_kept { has_same_answers(saved.tree, @tree) }

  // The harm is a kept branch that's lost. One that the copy lacks stays just as it is.
  claim every was in old @tree.branches {
    if was.is_kept and not (old self).has_fallen_in(saved, was.tag) {
      if saved.tree.has(was.tag) { @tree.has(was.tag) } else { @tree.branches.has(was) }
    }
  }

  // The harm is a cut that's forgotten, so no wood that the copy has cut is left standing.
  claim every made in saved.made { not @can_cut(made.cut.tag, made.cut.to) }

  // Nor is one made up, or given another reason or date.
  claim every made in @made { (old @made).has(made) or saved.made.has(made) }

  claim every was in old @tree.branches {
    if was.is_kept { is_kept_if_standing(@tree, @cuts(), was.tag) }
  }

  claim every was in saved.tree.branches {
    if was.is_kept { is_kept_if_standing(@tree, @cuts(), was.tag) }
  }

  kept = (@tree.branches + saved.tree.branches).filter(branch => branch.is_kept)
  extra = kept
    .map(branch => branch.tag)
    .filter(tag => not saved.tree.has(tag) and not @has_fallen_in(saved, tag))
  if @made.is_empty() and extra.is_empty() { @tree = saved.tree } else { @answer_as(saved, extra) }

  @keep_all(kept)
  @count_all(saved.made)
  @learn_from(saved)
  @name = saved.name
}

spec fn is_kept_if_standing(tree: Tree, cuts: [Cut], tag: Tag) -> Bool {
  every branch in tree.branches {
    branch.tag != tag or branch.is_kept or is_gone(tree, tag, cuts)
  }
}

// The two trees differ at most in which branches are kept.
spec fn has_same_answers(one: Tree, other: Tree) -> Bool {
  one.rubs == other.rubs
    and one.branches.size == other.branches.size
    and every at, branch in one.branches {
      other.branches[at] == Branch { ..branch, is_kept: other.branches[at].is_kept }
    }
}

// Erases and describes branches to match a copy, as far as this year's cuts allow. The `extra`
// branches stay, with their rubs and all that they grow from.
fn Planting.answer_as(edit self, saved: Planting, extra: [Tag]) {
  claim @made == old @made and removed(@tree, @cuts()) == removed(old @tree, @cuts())
  claim are_held(old @tree, @tree, saved.tree, extra)

  (wanted, cuts) = (saved.tree, saved.cuts())
  unwanted = @tree.branches.map(branch => branch.tag).filter(tag => not wanted.has(tag))
  staying = unwanted.filter(tag => extra.any(other => tag.carries(other)))
  for tag in unwanted {
    invariant are_held(old @tree, @tree, wanted, extra)

    if not staying.has(tag) { @erase(tag) }
  }

  // A new branch needs its parent to go first, and a shorter one needs its side branches to.
  outward = wanted.branches.sorted_by(branch => branch.tag)
  for branch in outward + outward.reversed() {
    invariant are_held(old @tree, @tree, wanted, extra)

    // A shoot that fell in the copy would come back on a side branch that its cuts miss here.
    if branch.tag.parent() is some(parent)
        and is_gone(wanted, parent, cuts)
        and not is_gone(@tree, parent, cuts) {
      continue
    }

    rubs = wanted.rubbed_by(branch.tag).filter(other => not @is_cut(other))
    fixed = @tree.rubbed_by(branch.tag).filter(other => @is_cut(other) or staying.has(other))
    _ = @describe(branch, rubs + fixed)
  }
}

// No branch that's wanted has gone, and the extra ones haven't changed.
spec fn are_held(before: Tree, after: Tree, wanted: Tree, extra: [Tag]) -> Bool {
  every was in before.branches {
    if wanted.has(was.tag) {
      after.has(was.tag)
    } else {
      after.branches.has(was) or not extra.has(was.tag)
    }
  }
}

fn Planting.keep_all(edit self, kept: [Branch]) {
  claim @made == old @made and removed(@tree, @cuts()) == removed(old @tree, @cuts())
  claim has_same_answers(old @tree, @tree)
  claim every was in old @tree.branches {
    @tree.has(was.tag) and (@tree.branches.has(was) or not was.is_kept)
  }

  claim every branch in kept { is_kept_if_standing(@tree, @cuts(), branch.tag) }

  for at, branch in kept {
    invariant every earlier in kept[..at] { is_kept_if_standing(@tree, @cuts(), earlier.tag) }
    invariant @made == old @made and removed(@tree, @cuts()) == removed(old @tree, @cuts())
    invariant has_same_answers(old @tree, @tree)
    invariant every was in old @tree.branches {
      @tree.has(was.tag) and (@tree.branches.has(was) or not was.is_kept)
    }

    @set_kept(branch.tag, true)
  }
}

// Counts each of some cuts whose wood is still standing here.
fn Planting.count_all(edit self, others: [Made]) {
  claim identical(@tree, old @tree) and @made.starts_with(old @made)
  claim removed(@tree, @cuts()) >= removed(@tree, old @cuts())
  claim every made in others { not @can_cut(made.cut.tag, made.cut.to) }
  claim every made in @made { (old @made).has(made) or others.has(made) }

  for at, made in others {
    invariant every earlier in others[..at] { not @can_cut(earlier.cut.tag, earlier.cut.to) }

    if @can_cut(made.cut.tag, made.cut.to) { @count(made.cut, made.on) }
  }
}

// Takes on a copy's earlier years. A loss is left out if its wood had to stay here with its own
// answers, since the record would then pass that wood off as new.
fn Planting.learn_from(edit self, saved: Planting) {
  claim identical(@tree, old @tree) and @made == old @made and @past.starts_with(old @past)

  for loss in saved.past {
    tag = loss.branch.tag
    is_as_saved = @tree.get(tag) is some(here)
      and saved.tree.get(tag) is some(there)
      and here == Branch { ..there, is_kept: here.is_kept }
    if (is_as_saved or not @can_cut(tag, loss.left)) and not @past.has(loss) { @past.push(loss) }
  }
}

// The day that a new year's limit opens, or none if nothing has been cut. Dead wood can be cleared
// at any time, so that doesn't put the day off.
pub fn Planting.renewal(self) -> Date? {
  claim every today: Date {
    (result is some(day) and day <= today) == @is_year_over(today)
  }

  cuts = @cuts()
  first = try @made.first()
  var latest: Date? = none
  for at, made in @made {
    invariant (latest is none) == (removed(@tree, cuts[..at]) == 0)
    invariant every earlier in 0..at {
      if @took_live_wood(earlier) { latest is some(day) and @made[earlier].on <= day }
    }

    invariant if latest is some(day) {
      any earlier in 0..at { @took_live_wood(earlier) and @made[earlier].on == day }
    }

    prove cuts[..at + 1] == cuts[..at] + [made.cut]
    if cut.live_wood_falling(@tree, cuts[..at], made.cut) > 0 {
      latest = max(latest else made.on, made.on)
    }
  }

  (latest else first.on).plus_months(months_of_rest)
}

// What claims mean by the end of a year. It has its own ten, so that it checks `months_of_rest`.
pub spec fn Planting.is_year_over(self, today: Date) -> Bool {
  if @made.is_empty() { return false }
  if removed(@tree, @cuts()) == 0 { return is_ten_months_on(@made[0].on, today) }
  every at, made in @made {
    if @took_live_wood(at) { is_ten_months_on(made.on, today) }
  }
}

spec fn is_ten_months_on(from: Date, to: Date) -> Bool {
  from.plus_months(10) is some(day) and day <= to
}

spec fn Planting.took_live_wood(self, at: Int) -> Bool {
  removed(@tree, @cuts()[..at + 1]) > removed(@tree, @cuts()[..at])
}

pub fn Planting.is_rested(self, today: Date) -> Bool {
  claim result == @is_year_over(today)

  @renewal() is some(day) and day <= today
}

// Takes last year's cuts off the tree for good.
pub fn Planting.start_new_year(edit self, today: Date) {
  spec before = old self
  spec cuts = before.cuts()
  claim if before.is_year_over(today) { @made.is_empty() } else { identical(self, before) }

  // What's left is just the wood that no cut took, and the rubs between branches that weren't cut.
  claim if before.is_year_over(today) { @tree.branches == cut.branches_after(before.tree, cuts) }

  claim if before.is_year_over(today) {
    every one: Tag {
      every other: Tag {
        @tree.are_rubbing(one, other)
          == (before.tree.are_rubbing(one, other)
            and not is_cut(before.tree, one, cuts)
            and not is_cut(before.tree, other, cuts))
      }
    }
  }

  // The harm is a second limit in one winter, so no live wood is forgotten within 300 days.
  claim every at, made in before.made {
    if before.took_live_wood(at) and today.start_of_day() - made.on.start_of_day() < 300 * 24h {
      identical(self, before)
    }
  }

  // The harm is a cut that an old copy could undo unnoticed, so each is remembered.
  claim if before.is_year_over(today) { before.is_all_in(@past) }

  if not @is_rested(today) { return }
  proof a_year_is_300_days(self, today)

  @past += @losses().filter(loss => not @past.has(loss))
  @tree = cut.tree_after(@tree, @cuts())
  @made = []
}

proof fn a_year_is_300_days(planting: Planting, today: Date) {
  require planting.is_year_over(today)
  claim every at, made in planting.made {
    if planting.took_live_wood(at) { today.start_of_day() - made.on.start_of_day() >= 300 * 24h }
  }
}

// What this year's cuts have taken, branch by branch.
fn Planting.losses(self) -> List<Loss> {
  claim if @renewal() is not none { @is_all_in(result) }

  year_end = @renewal() else return []
  @tree.branches.filter_map(branch => {
    latest = try @made.last_where(made => made.cut.takes_or_shortens(@tree, branch.tag))
    Loss { branch, left: @standing(branch.tag)?.length, on: latest.on, year_end }
  })
}

// Each branch that this year's cuts have reached is among some losses, with what's left of it.
pub spec fn Planting.is_all_in(self, losses: [Loss]) -> Bool {
  every branch in @tree.branches {
    if @is_cut(branch.tag) {
      any loss in losses {
        loss.branch == branch and loss.left == @standing(branch.tag)?.length
      }
    }
  }
}

// One tree in the garden, with the cuts that have been made on it this year. The cut branches stay
// in `tree` until the year is over, so that they go on counting toward the limit. Recording cuts
// comes first here, then saving answers, and then the end of the year.
import json { Json }
import time { Date }
import ./advice
import ./branch { Branch, Centimeters }
import ./cut { Cut, is_cut, is_gone, removed, whole }
import ./limit { Limit }
import ./loss { Loss }
import ./plan { Plan, is_fair }
import ./tag { Tag }
import ./tree { Tree }

// This is short enough to prune every winter, and long enough to put a summer in between, in
// either hemisphere.
pub const months_of_rest = 10

pub data Made { cut: Cut, on: Date }

pub type Planting {
  pub name: Text,
  pub readonly tree: Tree,
  pub readonly made: List<Made> = [],
  // What earlier years' cuts took, so that an old copy can't bring it back.
  pub readonly past: List<Loss> = [],
}
  // allow(slow-guard): A young tree has a few dozen branches.
  claim every made in @made { @tree.has(made.cut.tag) }
  // Only Undo and the new year hand wood back, whatever methods are added later.
  claim every pub method except [take_back, start_new_year] {
    @made.starts_with(old @made) and wood_cut(@tree, @made) >= wood_cut(old @tree, old @made)
  }
  claim every pub method { @past.starts_with(old @past) }

pub spec fn wood_cut(tree: Tree, made: [Made]) -> Int { removed(tree, made.map(it => it.cut)) }

pub Planting is Json

pub fn Planting.new(name: Str, tree: Tree = Tree()) -> Planting { Planting { name, tree } }

pub fn Planting.cuts(self) -> List<Cut> {
  claim result.size == @made.size and every at, made in @made { result[at] == made.cut }

  @made.map(made => made.cut)
}

// A branch as this year's cuts leave it, or none if it isn't standing.
pub fn Planting.standing(self, tag: Tag) -> Branch? { cut.branch_after(@tree, tag, @cuts()) }

// Whether a branch has been taken or shortened this year.
pub fn Planting.is_cut(self, tag: Tag) -> Bool { is_cut(@tree, tag, @cuts()) }

pub fn Planting.can_cut(self, tag: Tag, to: Centimeters?) -> Bool {
  cut.can_cut(@tree, @cuts(), tag, to)
}

// The harm is wood that's really cut and isn't counted. So once the owner says that she's cut a
// branch, the year's total is what it was, plus all that was standing beyond that cut.
pub spec fn is_counted(was: Planting, now: Planting, tag: Tag, to: Centimeters?) -> Bool {
  made = Cut { tag, reason: :own, to }
  fallen = was.tree.branches.sum(branch => cut.beyond(was.tree, branch, was.cuts(), made))
  if was.can_cut(tag, to) {
    not now.can_cut(tag, to)
      and removed(now.tree, now.cuts()) == removed(was.tree, was.cuts()) + fallen
  } else {
    removed(now.tree, now.cuts()) == removed(was.tree, was.cuts())
  }
}

pub type Recorded = as_advised | as_own | not_standing

// Ticks off a cut, whose advice may be out of date. If the cut now breaks a rule, the wood has gone
// all the same, so it's counted as the owner's own.
pub fn Planting.record(edit self, next: Cut, limit: Limit, today: Date) -> Recorded {
  claim (result == :as_advised) == is_fair(old @tree, limit, old @cuts(), next)
  claim (result == :not_standing) == not (old self).can_cut(next.tag, next.to)
  claim identical(@tree, old @tree)
  claim @made == made_after(old @made, next, result, today)
  claim is_counted(old self, self, next.tag, next.to)
  claim if result == :as_advised {
    removed(@tree, @cuts()) * 100 <= whole(@tree) * limit
      or removed(@tree, @cuts()) == removed(@tree, old @cuts())
  }

  // However old the advice was, one rub is never the reason for both branches.
  claim every made in old @made {
    if next.reason is :rubbing(other) and (made.cut.tag == other or made.cut.tag == next.tag) {
      result != :as_advised
    }
  }

  if not @can_cut(next.tag, next.to) { return :not_standing }
  is_allowed = Plan(@tree, limit, made: @cuts()).refusal(next) is none
  @count(if is_allowed { next } else { Cut.own(next.tag, next.to) }, today)
  if is_allowed { :as_advised } else { :as_own }
}

// Adds a cut with no check of its reason or its date, so app.stet limits who may call this.
pub fn Planting.count(edit self, next: Cut, today: Date) {
  proved require @can_cut(next.tag, next.to)
  claim identical(@tree, old @tree) and @made == old @made + [Made { cut: next, on: today }]
  claim @cuts() == old @cuts() + [next]
  claim is_counted(old self, self, next.tag, next.to)
  claim removed(@tree, @cuts()) >= removed(@tree, old @cuts())

  spec earlier = @cuts()
  proof cut.each_cut_counts_once(@tree, earlier, next)

  @made.push(Made { cut: next, on: today })
}

// What claims mean by each way that a cut is recorded.
pub spec fn made_after(before: [Made], next: Cut, recorded: Recorded, today: Date) -> [Made] {
  match recorded {
    :as_advised => before + [Made { cut: next, on: today }]
    :as_own => before + [Made { cut: Cut { tag: next.tag, reason: :own, to: next.to }, on: today }]
    :not_standing => before
  }
}

// Counts a cut that the owner has made, whatever the rules say. It has a reason only if this
// winter's advice lists exactly that cut. Returns false if the wood isn't standing.
pub fn Planting.report(
  edit self,
  tag: Tag,
  limit: Limit,
  today: Date,
  to: Centimeters? = none,
) -> Bool {
  claim result == (old self).can_cut(tag, to)
  claim identical(@tree, old @tree) and is_counted(old self, self, tag, to)
  claim if result {
    @made.last() is some(last)
      and @made == old @made + [last]
      and last.on == today
      and is_as_reported(old self, limit, tag, to, last.cut)
  } else {
    @made == old @made
  }

  if not @can_cut(tag, to) { return false }
  plan = advice.advise(@tree, limit, made: @cuts())
  advised = plan.cuts[plan.made_count..].first_where(next => next.tag == tag and next.to == to)
  @count(advised else Cut.own(tag, to), today)
  true
}

// What claims mean by the cut that a report of `tag` should record.
pub spec fn is_as_reported(
  was: Planting,
  limit: Limit,
  tag: Tag,
  to: Centimeters?,
  recorded: Cut,
) -> Bool {
  advised = advice.advise(was.tree, limit, made: was.cuts()).cuts[was.made.size..]
  recorded.tag == tag
    and recorded.to == to
    and if advised.any(next => next.tag == tag and next.to == to) {
      advised.has(recorded)
    } else {
      recorded == Cut { tag, reason: :own, to }
    }
}

// For a cut that was recorded by mistake. Only the latest one can be taken back.
pub fn Planting.take_back(edit self, tag: Tag, to: Centimeters? = none) {
  spec before = old @made
  claim identical(@tree, old @tree)
  claim @made
    == if before.last() is some(last) and last.cut.tag == tag and last.cut.to == to {
      before[..before.size - 1]
    } else {
      before[..]
    }

  // Every other cut goes on counting toward the limit, even one on the same branch.
  claim every made in before {
    (made.cut.tag == tag and made.cut.to == to) or @made.has(made)
  }

  if @made.last() is some(last) and last.cut.tag == tag and last.cut.to == to { @made.pop() }
}

// Whether these answers put a side branch beyond the end of a branch that's been shortened.
pub fn Planting.is_beyond_end(self, branch: Branch) -> Bool {
  @cuts().any(cut => cut.tag == branch.tag.parent() and cut.to is some(to) and branch.start > to)
}

// Whether these answers set a length that ends before a side branch starts, even one that has been
// cut. Earlier versions could save such a length, and leaving it as it is isn't setting it.
fn Planting.is_too_short(self, branch: Branch) -> Bool {
  claim result
    == (@tree.get(branch.tag)?.length != branch.length and any side in @tree.branches {
      side.tag.parent() == branch.tag and side.start > branch.length
    })

  side = @tree.furthest_side(branch.tag) else return false
  side.start > branch.length and @tree.get(branch.tag)?.length != branch.length
}

pub type Obstacle =
  | too_short
  // It has been taken or shortened, or what it grows from has been cut off or erased.
  | gone
  | beyond_end

// Why the answers about a branch can't be saved, in the order that the owner is to hear of them.
pub fn Planting.obstacles(self, branch: Branch) -> List<Obstacle> {
  var found = List<Obstacle>()
  if @is_too_short(branch) { found.push(:too_short) }
  if @is_cut(branch.tag) or (branch.tag.parent() is some(parent) and not @tree.has(parent)) {
    found.push(:gone)
  }

  if @is_beyond_end(branch) { found.push(:beyond_end) }
  found
}

// Saves the answers about a branch, or returns false if they have an obstacle.
pub fn Planting.describe(edit self, branch: Branch, rubs: [Tag]) -> Bool {
  spec has_parent = if branch.tag.parent() is some(parent) { old @tree.has(parent) } else { true }
  claim result
    == (has_parent
      and not is_cut(old @tree, branch.tag, @cuts())
      and not (old self).is_beyond_end(branch)
      and not (old self).is_too_short(branch))
  claim @made == old @made and removed(@tree, @cuts()) == removed(old @tree, @cuts())
  claim if result { @tree.branches.has(branch) } else { identical(self, old self) }

  // What's saved is standing, so it isn't beyond the end of a shortened branch.
  claim if result { not is_cut(@tree, branch.tag, @cuts()) }

  // It rubs just the branches that were ticked, whatever had its tag before.
  claim if result {
    every other: Tag {
      @tree.are_rubbing(branch.tag, other)
        == (rubs.has(other) and other != branch.tag and @tree.has(other))
    }
  }

  claim are_others_alike(old @tree, @tree, branch.tag)

  if not @obstacles(branch).is_empty() { return false }

  spec before = @tree
  _ = @tree.put(branch)
  @tree.set_rubs(branch.tag, rubs)
  prove every made in @cuts() {
    every tag: Tag { made.takes(@tree, tag) == made.takes(before, tag) }
  }

  prove every other in before.branches {
    cut.lost(@tree, other, @cuts()) == cut.lost(before, other, @cuts())
  }

  true
}

// Every branch but the one with `tag` is still there, just as it was.
pub spec fn are_others_alike(before: Tree, after: Tree, tag: Tag) -> Bool {
  every was in before.branches { was.tag == tag or after.branches.has(was) }
}

pub fn Planting.set_kept(edit self, tag: Tag, is_kept: Bool) {
  claim @made == old @made and @tree.rubs == old @tree.rubs
  claim removed(@tree, @cuts()) == removed(old @tree, @cuts())
  claim every was in old @tree.branches {
    is_chosen = was.tag == tag and not is_gone(old @tree, tag, @cuts())
    @tree.branches.has(if is_chosen { Branch { ..was, is_kept } } else { was })
  }

  if @tree.get(tag) is some(branch) and not is_gone(@tree, tag, @cuts()) {
    _ = @tree.put(Branch { ..branch, is_kept })
  }
}

// Erasing a branch that has been cut, or that carries a cut, would hand its wood back to the limit.
pub fn Planting.can_erase(self, tag: Tag) -> Bool {
  not @made.any(made => made.cut.takes(@tree, tag) or tag.carries(made.cut.tag))
}

// For a branch that was described by mistake.
pub fn Planting.erase(edit self, tag: Tag) {
  spec is_clear = every made in old @made {
    not made.cut.takes(old @tree, tag) and not tag.carries(made.cut.tag)
  }

  claim @made == old @made and removed(@tree, @cuts()) == removed(old @tree, @cuts())
  claim if is_clear {
    @tree.branches == (old @tree.branches).filter(branch => not tag.carries(branch.tag))
  } else {
    identical(self, old self)
  }

  if @can_erase(tag) { @tree.remove([tag]) }
}

// The day that a new year's limit opens, or none if nothing has been cut. Dead wood can be cleared
// at any time, so that doesn't put the day off.
pub fn Planting.renewal(self) -> Date? {
  claim every today: Date {
    (result is some(day) and day <= today) == @is_year_over(today)
  }

  cuts = @cuts()
  first = try @made.first()
  var latest: Date? = none
  for at, made in @made {
    invariant (latest is none) == (removed(@tree, cuts[..at]) == 0)
    invariant every earlier in 0..at {
      if @took_live_wood(earlier) { latest is some(day) and @made[earlier].on <= day }
    }

    invariant if latest is some(day) {
      any earlier in 0..at { @took_live_wood(earlier) and @made[earlier].on == day }
    }

    prove cuts[..at + 1] == cuts[..at] + [made.cut]
    if cut.live_wood_falling(@tree, cuts[..at], made.cut) > 0 {
      latest = max(latest else made.on, made.on)
    }
  }

  (latest else first.on).plus_months(months_of_rest)
}

// What claims mean by the end of a year. It has its own ten, so that it checks `months_of_rest`.
pub spec fn Planting.is_year_over(self, today: Date) -> Bool {
  if @made.is_empty() { return false }
  if removed(@tree, @cuts()) == 0 { return is_ten_months_on(@made[0].on, today) }
  every at, made in @made {
    if @took_live_wood(at) { is_ten_months_on(made.on, today) }
  }
}

spec fn is_ten_months_on(from: Date, to: Date) -> Bool {
  from.plus_months(10) is some(day) and day <= to
}

spec fn Planting.took_live_wood(self, at: Int) -> Bool {
  removed(@tree, @cuts()[..at + 1]) > removed(@tree, @cuts()[..at])
}

pub fn Planting.is_rested(self, today: Date) -> Bool {
  claim result == @is_year_over(today)

  @renewal() is some(day) and day <= today
}

// Takes last year's cuts off the tree for good.
pub fn Planting.start_new_year(edit self, today: Date) {
  spec before = old self
  spec cuts = before.cuts()
  claim if before.is_year_over(today) { @made.is_empty() } else { identical(self, before) }

  // What's left is just the wood that no cut took, and the rubs between branches that weren't cut.
  claim if before.is_year_over(today) { @tree.branches == cut.branches_after(before.tree, cuts) }

  claim if before.is_year_over(today) {
    every one: Tag {
      every other: Tag {
        @tree.are_rubbing(one, other)
          == (before.tree.are_rubbing(one, other)
            and not is_cut(before.tree, one, cuts)
            and not is_cut(before.tree, other, cuts))
      }
    }
  }

  // The harm is a second limit in one winter, so no live wood is forgotten within 300 days.
  claim every at, made in before.made {
    if before.took_live_wood(at) and today.start_of_day() - made.on.start_of_day() < 300 * 24h {
      identical(self, before)
    }
  }

  // The harm is a cut that an old copy could undo unnoticed, so each is remembered.
  claim if before.is_year_over(today) { before.is_all_in(@past) }

  if not @is_rested(today) { return }
  proof a_year_is_300_days(self, today)

  @past += @losses().filter(loss => not @past.has(loss))
  @tree = cut.tree_after(@tree, @cuts())
  @made = []
}

proof fn a_year_is_300_days(planting: Planting, today: Date) {
  require planting.is_year_over(today)
  claim every at, made in planting.made {
    if planting.took_live_wood(at) { today.start_of_day() - made.on.start_of_day() >= 300 * 24h }
  }
}

// What this year's cuts have taken, branch by branch.
fn Planting.losses(self) -> List<Loss> {
  claim if @renewal() is not none { @is_all_in(result) }

  year_end = @renewal() else return []
  @tree.branches.filter_map(branch => {
    latest = try @made.last_where(made => made.cut.takes_or_shortens(@tree, branch.tag))
    Loss { branch, to: @standing(branch.tag)?.length, on: latest.on, year_end }
  })
}

// Each branch that this year's cuts have reached is among some losses, with what's left of it.
pub spec fn Planting.is_all_in(self, losses: [Loss]) -> Bool {
  every branch in @tree.branches {
    if @is_cut(branch.tag) {
      any loss in losses {
        loss.branch == branch and loss.to == @standing(branch.tag)?.length
      }
    }
  }
}

// Only going back to a copy may use this and the next two, as app.stet claims.
pub fn Planting.replace_tree(edit self, tree: Tree) {
  proved require @made.is_empty()
  claim identical(self, Planting { ..old self, tree })

  @tree = tree
}

pub fn Planting.remember(edit self, loss: Loss) {
  claim identical(@tree, old @tree) and @made == old @made

  if not @past.has(loss) { @past.push(loss) }
}

// This tree, once some of its cuts have been taken off it for good.
pub fn Planting.without(take self, over: [Made]) -> Planting {
  tree = cut.tree_after(@tree, over.map(made => made.cut))
  Planting {
    ..self,
    tree,
    made: @made.filter(made => not over.has(made) and tree.has(made.cut.tag)),
  }
}

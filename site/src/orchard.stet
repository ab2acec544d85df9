// The owner's trees and the designer's limit. They're one value, so that a cut is always checked
// against the limit that's saved with it.
import json { Json }
import time { Date }
import ./backup { Backup }
import ./branch { Centimeters }
import ./cut { Cut, removed, whole }
import ./example
import ./going_back
import ./limit { Limit }
import ./plan { is_fair }
import ./planting { Planting, Recorded, is_as_reported, is_counted, made_after }
import ./tag { Tag }

pub const example_id = 0

// One opening of a designer's link. No other has the same `visit`.
pub data Link { visit: Text, percent: Limit }

pub type Orchard {
  pub readonly yearly_limit: Limit = limit.usual,
  pub readonly trees: Map<Int, Planting> = Map(),
  // The id of the tree that has each mark. A tree gets its mark when it's first copied, since ids
  // and names are alike from one garden to the next.
  pub readonly marks: Map<Text, Int> = Map(),
  // The visits that have set the limit, whatever it's been changed to since.
  visits: List<Text> = [],
  next_id: Int = 1,
}
  // The next id is free.
  claim @next_id > example_id and every id, _ in @trees { id < @next_id }
  // A mark goes with its tree, so a fresh example isn't taken for one that was deleted.
  claim every _, id in @marks { @trees.has(id) }
  claim every pub method except [set_limit, follow] { @yearly_limit == old @yearly_limit }
  claim every pub method { @visits.starts_with(old @visits) }

pub Orchard is Json

pub fn Orchard.new() -> Orchard { Orchard {} }

spec fn are_other_trees_alike(before: Orchard, after: Orchard, id: Int) -> Bool {
  every other: Int {
    other == id or identical(after.trees.get(other), before.trees.get(other))
  }
}

pub fn Orchard.set_limit(edit self, percent: Limit) {
  claim @yearly_limit == percent and identical(@trees, old @trees)

  @yearly_limit = percent
}

pub fn Orchard.has_followed(self, link: Link) -> Bool { @visits.has(link.visit) }

// Sets the link's limit once, so that following it again can't undo a later choice.
pub fn Orchard.follow(edit self, link: Link) {
  claim @has_followed(link) and identical(@trees, old @trees) and identical(@marks, old @marks)
  claim @yearly_limit
    == if (old self).has_followed(link) { old @yearly_limit } else { link.percent }

  if @has_followed(link) { return }
  @yearly_limit = link.percent
  @visits.push(link.visit)
}

// Returns the new tree's id.
pub fn Orchard.plant(edit self) -> Int {
  claim @trees.has(result) and not (old @trees).has(result)
  claim are_other_trees_alike(old self, self, result)

  id = @next_id
  @trees[id] = Planting(if id == 1 { "My apple tree" } else { "Apple tree {id}" })
  @next_id += 1
  id
}

// If the example is here already, it's left as it is, with its cuts.
pub fn Orchard.plant_example(edit self) {
  claim @trees.has(example_id)
  claim every id, planting in old @trees { identical(@trees.get(id), some(planting)) }

  _ = @trees.get_or_insert(example_id, Planting("The example tree", tree: example.apple))
}

pub fn Orchard.forget(edit self, id: Int) {
  claim not @trees.has(id) and are_other_trees_alike(old self, self, id)

  @trees.retain((other, _) => other != id)
  @marks.retain((_, other) => other != id)
}

// Returns a copy of a tree, or none if there's no such tree. If it has no mark yet, it gets
// `fresh`.
pub fn Orchard.back_up(edit self, id: Int, fresh: Str, today: Date) -> Backup? {
  claim identical(@trees, old @trees) and (result is none) == not @trees.has(id)
  claim if result is some(saved) {
    identical(some(saved.planting), @trees.get(id))
      and saved.limit == @yearly_limit
      and @marks.get(saved.mark) == id
  }

  // No tree loses its mark, so its earlier copies are still known.
  claim every mark, marked in old @marks { mark == fresh or @marks.get(mark) == marked }

  planting = try @trees.get(id)
  mark: Text = @marks.keys().first_where(it => @marks.get(it) == id) else fresh
  @marks[mark] = id
  Backup { mark, saved_on: today, limit: @yearly_limit, planting }
}

// Adds a copy's tree and returns its id, or returns none if that very tree is here already.
pub fn Orchard.adopt(edit self, saved: Backup) -> Int? {
  claim (result is none) == (old @marks).has(saved.mark)
  claim if result is some(id) {
    identical(@trees.get(id), some(saved.planting))
      and not (old @trees).has(id)
      and @marks.get(saved.mark) == id
      and are_other_trees_alike(old self, self, id)
  } else {
    identical(self, old self)
  }

  if @marks.has(saved.mark) { return none }
  id = @next_id
  @trees[id] = saved.planting
  @marks[saved.mark] = id
  @next_id += 1
  id
}

// Takes the tree that a copy is of back to it. Returns its id, or none if it isn't here. Fails if
// the copy is out of date.
pub fn Orchard.restore(edit self, saved: Backup, today: Date) -> Int? {
  claim if succeeds { result == (old @marks).get(saved.mark) }
  claim identical(@marks, old @marks)
  claim if succeeds and result is some(id) {
    are_other_trees_alike(old self, self, id)
  } else {
    identical(self, old self)
  }

  claim if succeeds and result is some(id) and (old @trees).get(id) is some(was) {
    @trees.get(id) is some(now) and (was.is_year_over(today) or now.made.starts_with(was.made))
  }

  claim if succeeds and result is some(id) and (old @trees).get(id) is some(was) {
    every loss in was.past { not going_back.contradicts(saved.planting, loss) }
  }

  id = try @marks.get(saved.mark)
  if edit @trees.get(id) is some(planting) { going_back.restore(edit planting, saved, today) }
  id
}

// Returns none if there's no such tree.
pub fn Orchard.change<R: Owned>(
  edit self,
  id: Int,
  make_change: pure fn(edit Planting) -> R,
) -> R? {
  claim are_other_trees_alike(old self, self, id)

  if edit @trees.get(id) is some(planting) { some(make_change(edit planting)) } else { none }
}

pub fn Orchard.record(edit self, id: Int, next: Cut, today: Date) -> Recorded {
  spec before = (old @trees).get(id)
  claim (result == :as_advised)
    == (before is some(was) and is_fair(was.tree, @yearly_limit, was.cuts(), next))
  claim (result != :not_standing) == (before is some(was) and was.can_cut(next.tag, next.to))
  claim are_other_trees_alike(old self, self, id)
  claim if before is some(was) {
    @trees.get(id) is some(now)
      and identical(now.tree, was.tree)
      and now.made == made_after(was.made, next, result, today)
      and is_counted(was, now, next.tag, next.to)
  }

  // Live wood is put down to the advice only if the year's total is then within the limit.
  claim if result == :as_advised and before is some(was) and @trees.get(id) is some(now) {
    removed(now.tree, now.cuts()) * 100 <= whole(now.tree) * @yearly_limit
      or removed(now.tree, now.cuts()) == removed(was.tree, was.cuts())
  }

  if edit @trees.get(id) is some(planting) {
    planting.record(next, @yearly_limit, today)
  } else {
    :not_standing
  }
}

pub fn Orchard.report(edit self, id: Int, tag: Tag, today: Date, to: Centimeters? = none) -> Bool {
  spec before = (old @trees).get(id)
  claim result == (before is some(was) and was.can_cut(tag, to))
  claim are_other_trees_alike(old self, self, id)
  claim if before is some(was) {
    @trees.get(id) is some(now) and identical(now.tree, was.tree) and is_counted(was, now, tag, to)
  }

  // Its reason comes from the advice for the limit that's saved.
  claim if result and before is some(was) {
    @trees.get(id)?.made.last() is some(last)
      and last.on == today
      and is_as_reported(was, @yearly_limit, tag, to, last.cut)
  }

  edit @trees.get(id) is some(planting) and planting.report(tag, @yearly_limit, today, to: to)
}

// Going back to a copy of a tree. Throughout, `here` is the tree in this garden, and `saved` is the
// copy's. The copy's answers come back, but no cut is undone and no kept branch is lost.
import time { Date }
import ./backup { Backup, Flaw }
import ./branch { Branch, Centimeters }
import ./cut { Cut, is_gone, removed }
import ./loss { Loss }
import ./planting { Made, Planting, wood_cut }
import ./tag { Tag }
import ./tree { Tree }

// Checks the copy, brings the two trees into the same year, and merges them. If one has moved on to
// a later year, the other's cuts are history, and don't count against the fresh limit.
pub fn restore(edit here: Planting, backup: Backup, today: Date) {
  // Until its year is over, a tree keeps every cut, whatever dates the copy has.
  spec before = old here
  claim if not before.is_year_over(today) {
    here.made.starts_with(before.made)
      and wood_cut(here.tree, here.made) >= wood_cut(before.tree, before.made)
  }

  claim here.past.starts_with(before.past)

  // A copy that's refused changes nothing, and one that has missed a cut is always refused.
  claim if fails { identical(here, before) }
  claim if succeeds {
    every loss in before.past { not contradicts(backup.planting, loss) }
  }

  // So is one that has missed a cut which going back would make history.
  claim if succeeds and not here.made.starts_with(before.made) {
    every branch in before.tree.branches {
      if before.is_cut(branch.tag)
          and backup.planting.can_cut(branch.tag, before.standing(branch.tag)?.length) {
        any known in backup.planting.past { known.branch.tag == branch.tag }
      }
    }
  }

  // If the copy isn't from a later year than this year's cuts, no other is refused.
  claim if fails and not before.is_year_over(backup.saved_on) {
    any loss in before.past { contradicts(backup.planting, loss) }
  }

  here = tree_to_merge(copy here, backup, today)
  merge(edit here, copy_to_merge(here, backup.planting, today))
}

// Fails just if `restore` would, so that the owner isn't asked about a copy that can't be used.
pub fn check(here: Planting, backup: Backup, today: Date) { _ = tree_to_merge(here, backup, today) }

// The tree here, in its new year if the copy is from then. Fails if the copy would bring back wood
// that an earlier year took.
fn tree_to_merge(take here: Planting, backup: Backup, today: Date) -> Planting {
  if here.is_rested(backup.saved_on) { here.start_new_year(today) }
  missed = here.past.filter(loss => contradicts(backup.planting, loss))
  if not missed.is_empty() { fail Flaw.outdated(missed.map(loss => loss.branch.tag)) }
  here
}

// The copy's tree, with just the cuts that are to count here. Its year is ended if that was over by
// the first cut here. With no cut here, the owner is left to end it, unless its cuts would take a
// kept branch, which may have grown since under a tag that they freed.
fn copy_to_merge(here: Planting, take saved: Planting, today: Date) -> Planting {
  takes_kept = would_take_kept(here, saved)
  ends_if_due = match here.made.first() {
    some(first) => saved.is_rested(first.on)
    none => takes_kept
  }

  if ends_if_due { saved.start_new_year(today) }
  if not takes_kept { return saved }

  // A late trim can keep the copy's year open, with cuts that are already history here.
  over = saved.made.filter(made => remembers(here, made.cut.tag, made.cut.to, made.on))
  saved.without(over)
}

// Whether the copy's cuts would take a branch that's kept here, where it starts in either tree.
fn would_take_kept(here: Planting, saved: Planting) -> Bool {
  here.tree.branches.any(branch => {
    branch.is_kept
      and (is_gone(here.tree, branch.tag, saved.cuts())
        or is_gone(saved.tree, branch.tag, saved.cuts()))
  })
}

// Whether a tree's earlier years have this cut on record, or a deeper one. Two phones can record
// one cut on different days, but once its year has ended on either, a later cut is of new wood.
fn remembers(planting: Planting, tag: Tag, to: Centimeters?, on: Date) -> Bool {
  of_tag = planting.past.filter(loss => loss.branch.tag == tag)
  of_tag.any(loss => {
    not cut.leaves_less(to, loss.to)
      and on < loss.year_end
      and not of_tag.any(other => loss.on < other.year_end <= on)
  })
}

// Whether a tree has the wood of a loss standing, and doesn't remember that cut. If it did, the
// wood would be a new branch or new growth.
pub fn contradicts(planting: Planting, loss: Loss) -> Bool {
  spec is_known = any known in planting.past {
    known.branch.tag == loss.branch.tag
      and (known.to else 0) <= (loss.to else 0)
      and (known == loss or loss.on < known.year_end)
  }

  // Only a record of as much wood, from a year that hadn't ended, lets standing wood pass.
  claim if planting.can_cut(loss.branch.tag, loss.to) { result or is_known } else { not result }
  claim if planting.past.has(loss) { not result }

  planting.can_cut(loss.branch.tag, loss.to)
    and not planting.past.has(loss)
    and not remembers(planting, loss.branch.tag, loss.to, loss.on)
}

// Whether a branch that stands here was taken off in one of the copy's earlier years. One that
// starts elsewhere or points another way only shares its tag with the branch that went.
fn was_taken_elsewhere(here: Planting, saved: Planting, tag: Tag) -> Bool {
  saved.past.any(loss => {
    loss.to is none
      and loss.branch.tag.carries(tag)
      and contradicts(here, loss)
      and here.tree.get(loss.branch.tag) is some(branch)
      and (branch.start, branch.direction) == (loss.branch.start, loss.branch.direction)
  })
}

// Merges in a copy from the same year. A cut is a fact wherever it was recorded, so the cuts here
// stay, and the copy's others follow them. A branch that either keeps is kept.
pub fn merge(edit here: Planting, saved: Planting) {
  spec before = old here
  claim here.name == saved.name
  claim here.made.starts_with(before.made) and here.past.starts_with(before.past)
  claim wood_cut(here.tree, here.made) >= wood_cut(before.tree, before.made)

  // With nothing cut here, and nothing kept that the copy lacks, every branch has its answers.
  spec has_all_kept = every was in before.tree.branches {
    saved.tree.has(was.tag) or not was.is_kept
  }

  claim if before.made.is_empty() and has_all_kept { has_same_answers(saved.tree, here.tree) }

  // The harm is a kept branch that's lost. One that the copy lacks stays just as it is.
  claim every was in before.tree.branches {
    if was.is_kept and not was_taken_elsewhere(before, saved, was.tag) {
      if saved.tree.has(was.tag) { here.tree.has(was.tag) } else { here.tree.branches.has(was) }
    }
  }

  // The harm is a cut that's forgotten, so no wood that the copy has cut is left standing.
  claim every made in saved.made { not here.can_cut(made.cut.tag, made.cut.to) }

  // Nor is one made up, or given another reason or date.
  claim every made in here.made { before.made.has(made) or saved.made.has(made) }

  claim every was in before.tree.branches {
    if was.is_kept { is_kept_if_standing(here.tree, here.cuts(), was.tag) }
  }

  claim every was in saved.tree.branches {
    if was.is_kept { is_kept_if_standing(here.tree, here.cuts(), was.tag) }
  }

  kept = (here.tree.branches + saved.tree.branches).filter(branch => branch.is_kept)
  kept_only_here = kept
    .map(branch => branch.tag)
    .filter(tag => not saved.tree.has(tag) and not was_taken_elsewhere(here, saved, tag))
  if here.made.is_empty() and kept_only_here.is_empty() {
    here.replace_tree(saved.tree)
  } else {
    merge_answers(edit here, saved, kept_only_here)
  }

  merge_kept(edit here, kept)
  merge_cuts(edit here, saved.made)
  merge_past(edit here, saved)
  here.name = saved.name
}

spec fn is_kept_if_standing(tree: Tree, cuts: [Cut], tag: Tag) -> Bool {
  every branch in tree.branches {
    branch.tag != tag or branch.is_kept or is_gone(tree, tag, cuts)
  }
}

// The two trees differ at most in which branches are kept.
spec fn has_same_answers(one: Tree, other: Tree) -> Bool {
  one.rubs == other.rubs
    and one.branches.size == other.branches.size
    and every at, branch in one.branches {
      other.branches[at] == Branch { ..branch, is_kept: other.branches[at].is_kept }
    }
}

// Erases and describes branches to match the copy, as far as this year's cuts allow. Those that are
// `kept_only_here` stay, with their rubs and all that they grow from.
fn merge_answers(edit here: Planting, saved: Planting, kept_only_here: [Tag]) {
  spec before = old here
  claim here.made == before.made and here.past.starts_with(before.past)
  claim removed(here.tree, here.cuts()) == removed(before.tree, here.cuts())
  claim are_held(before.tree, here.tree, saved.tree, kept_only_here)

  (wanted, cuts) = (saved.tree, saved.cuts())
  unwanted = here.tree.branches.map(branch => branch.tag).filter(tag => not wanted.has(tag))
  staying = unwanted.filter(tag => kept_only_here.any(other => tag.carries(other)))
  for tag in unwanted {
    invariant are_held(before.tree, here.tree, wanted, kept_only_here)

    if not staying.has(tag) { here.erase(tag) }
  }

  // A new branch needs its parent to go first, and a shorter one needs its side branches to.
  outward = wanted.branches.sorted_by(branch => branch.tag)
  for branch in outward + outward.reversed() {
    invariant are_held(before.tree, here.tree, wanted, kept_only_here)

    // A shoot that fell in the copy would come back on a side branch that its cuts miss here.
    if branch.tag.parent() is some(parent)
        and is_gone(wanted, parent, cuts)
        and not is_gone(here.tree, parent, cuts) {
      continue
    }

    rubs = wanted.rubbed_by(branch.tag).filter(other => not here.is_cut(other))
    fixed =
      here.tree.rubbed_by(branch.tag).filter(other => here.is_cut(other) or staying.has(other))
    _ = here.describe(branch, rubs + fixed)
  }
}

// No branch that's wanted has gone, and the extra ones haven't changed.
spec fn are_held(before: Tree, after: Tree, wanted: Tree, extra: [Tag]) -> Bool {
  every was in before.branches {
    if wanted.has(was.tag) {
      after.has(was.tag)
    } else {
      after.branches.has(was) or not extra.has(was.tag)
    }
  }
}

fn merge_kept(edit here: Planting, kept: [Branch]) {
  spec before = old here
  claim here.made == before.made and here.past.starts_with(before.past)
  claim removed(here.tree, here.cuts()) == removed(before.tree, here.cuts())
  claim has_same_answers(before.tree, here.tree)
  claim every was in before.tree.branches {
    here.tree.has(was.tag) and (here.tree.branches.has(was) or not was.is_kept)
  }

  claim every branch in kept { is_kept_if_standing(here.tree, here.cuts(), branch.tag) }

  for at, branch in kept {
    invariant every earlier in kept[..at] {
      is_kept_if_standing(here.tree, here.cuts(), earlier.tag)
    }

    invariant here.made == before.made
    invariant removed(here.tree, here.cuts()) == removed(before.tree, here.cuts())
    invariant has_same_answers(before.tree, here.tree)
    invariant every was in before.tree.branches {
      here.tree.has(was.tag) and (here.tree.branches.has(was) or not was.is_kept)
    }

    here.set_kept(branch.tag, true)
  }
}

// Counts each of the copy's cuts whose wood is still standing here.
fn merge_cuts(edit here: Planting, others: [Made]) {
  spec before = old here
  claim identical(here.tree, before.tree) and here.made.starts_with(before.made)
  claim here.past.starts_with(before.past)
  claim removed(here.tree, here.cuts()) >= removed(here.tree, before.cuts())
  claim every made in others { not here.can_cut(made.cut.tag, made.cut.to) }
  claim every made in here.made { before.made.has(made) or others.has(made) }

  for at, made in others {
    invariant every earlier in others[..at] { not here.can_cut(earlier.cut.tag, earlier.cut.to) }

    if here.can_cut(made.cut.tag, made.cut.to) { here.count(made.cut, made.on) }
  }
}

// Takes on the copy's earlier years. A loss is left out if its wood had to stay here with its own
// answers, since the record would then pass that wood off as new.
fn merge_past(edit here: Planting, saved: Planting) {
  spec before = old here
  claim identical(here.tree, before.tree) and here.made == before.made
  claim here.past.starts_with(before.past)

  for loss in saved.past {
    tag = loss.branch.tag
    is_as_saved = here.tree.get(tag) is some(branch)
      and saved.tree.get(tag) is some(there)
      and branch == Branch { ..there, is_kept: branch.is_kept }
    if is_as_saved or not here.can_cut(tag, loss.to) { here.remember(loss) }
  }
}

// A copy of one tree, as it's kept in a file.
import json { Json }
import time { Date }
import ./limit { Limit }
import ./planting { Planting, wood_cut }
import ./tag { Tag }

// `mark` says which tree it is in any garden, whatever it's called there.
pub data Backup { mark: Text, saved_on: Date, limit: Limit, planting: Planting }

pub Backup is Json {
  is_saved = true
  mark as "which_branch_to_cut"
}

pub fn Backup.file_name(self) -> Text { "{@planting.name}.json" }

pub fn Backup.written(self) -> Text {
  claim json.spells(result, self)

  json.encode(self)
}

// Fails if going back to this copy would undo a cut that a tree has had in an earlier year.
pub fn Backup.check_against(self, take planting: Planting, today: Date) {
  if planting.is_rested(@saved_on) { planting.start_new_year(today) }
  missed = planting.past.filter(loss => @planting.has_missed(loss))
  if not missed.is_empty() { fail Flaw.outdated(missed.map(loss => loss.branch.tag)) }
}

// Takes a tree back to this copy. If one of the two has moved on to a later year, the other's cuts
// are history, and don't count against the fresh limit.
pub fn Backup.restore_to(self, edit planting: Planting, today: Date) {
  // Until its year is over, a tree keeps every cut, whatever dates the copy has.
  spec before = old planting
  claim if not before.is_year_over(today) {
    planting.made.starts_with(before.made)
      and wood_cut(planting.tree, planting.made) >= wood_cut(before.tree, before.made)
  }

  // A copy that's refused changes nothing, and one that has missed a cut is always refused.
  claim if fails { identical(planting, before) }
  claim if succeeds {
    every loss in before.past { not @planting.has_missed(loss) }
  }

  // So is one that has missed a cut which going back would make history.
  claim if succeeds and not planting.made.starts_with(before.made) {
    every branch in before.tree.branches {
      if before.is_cut(branch.tag)
          and @planting.can_cut(branch.tag, before.standing(branch.tag)?.length) {
        any known in @planting.past { known.branch.tag == branch.tag }
      }
    }
  }

  // If the copy isn't from a later year than this year's cuts, no other is refused.
  claim if fails and not before.is_year_over(@saved_on) {
    any loss in before.past { @planting.has_missed(loss) }
  }

  @check_against(planting, today)
  var saved = copy @planting
  if planting.is_rested(@saved_on) { planting.start_new_year(today) }
  if planting.made.first() is some(first) and saved.is_rested(first.on) {
    saved.start_new_year(today)
  }

  // A branch that's kept here may have grown since the copy's cuts, under a tag that they freed.
  if planting.keeps_any_cut_in(saved) {
    if planting.made.is_empty() { saved.start_new_year(today) }
    saved = saved.caught_up_with(planting)
  }

  planting.restore(saved)
}

// Why a file can't be opened.
pub type Flaw =
  | unreadable
  | empty
  | not_a_copy
  | incomplete
  | altered
  // It still has wood that was cut from these branches in an earlier year.
  | outdated(List<Tag>)

// The types check what's read, as they do a saved garden. A copy with anything that only a later
// version knows is refused too, since leaving that out could change what a cut means.
pub fn read_from(file: [u8]) -> Backup {
  claim every saved: Backup {
    if json.spells(file, saved) { succeeds and result == saved }
  }

  json.decode_saved<Backup>(file) catch e {
    if file.is_empty() { fail Flaw.empty }
    if not file.contains(`"which_branch_to_cut"`) { fail Flaw.not_a_copy }
    fail if e.cause == :not_json { Flaw.incomplete } else { Flaw.altered }
  }
}

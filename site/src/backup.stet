// A copy of one tree, as it's kept in a file.
import json { Json }
import time { Date }
import ./limit { Limit }
import ./planting { Planting }
import ./tag { Tag }

// `mark` says which tree it is in any garden, whatever it's called there.
pub data Backup { mark: Text, saved_on: Date, limit: Limit, planting: Planting }

pub Backup is Json {
  is_saved = true
  mark as "which_branch_to_cut"
}

pub fn Backup.file_name(self) -> Text { "{@planting.name}.json" }

pub fn Backup.written(self) -> Text {
  claim json.spells(result, self)

  json.encode(self)
}

// Why a file can't be opened.
pub type Flaw =
  | unreadable
  | empty
  | not_a_copy
  | incomplete
  | altered
  // It still has wood that was cut from these branches in an earlier year.
  | outdated(List<Tag>)

// The types check what's read, as they do a saved garden. A copy with anything that only a later
// version knows is refused too, since leaving that out could change what a cut means.
pub fn read_from(file: [u8]) -> Backup {
  claim every saved: Backup {
    if json.spells(file, saved) { succeeds and result == saved }
  }

  json.decode_saved<Backup>(file) catch e {
    if file.is_empty() { fail Flaw.empty }
    if not file.contains(`"which_branch_to_cut"`) { fail Flaw.not_a_copy }
    fail if e.cause == :not_json { Flaw.incomplete } else { Flaw.altered }
  }
}

// A copy of one tree, as it's kept in a file.
import json { Json }
import time { Date }
import ./limit { Limit }
import ./planting { Planting }

// `mark` says which tree it is in any garden, whatever it's called there.
pub data Backup { mark: Text, saved_on: Date, limit: Limit, planting: Planting }

pub Backup is Json { is_saved = true; mark as "which_branch_to_cut" }

pub fn Backup.file_name(self) -> Text { "{@planting.name}.json" }

pub fn Backup.written(self) -> Text { json.encode(self) }

// How the page says things.
import locale
import ./branch { Branch }
import ./tag { Tag }

pub fn tags(all: [Tag]) -> Text { locale.list(all.map(tag => tag.label())) }

// Enough to find the branch on the real tree.
pub fn whereabouts(branch: Branch) -> Text {
  start = if branch.tag.parent() is some(parent) {
    "along {parent.label()}"
  } else {
    "up the trunk"
  }

  "{branch.start} cm {start}, pointing {branch.direction.label}"
}

pub fn size(branch: Branch) -> Text { "{branch.thickness} mm thick and {branch.length} cm long" }

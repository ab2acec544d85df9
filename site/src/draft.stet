// A branch that's being asked about. It's drawn, but isn't part of the tree until it's saved.
import json { Json }
import ./branch { Branch, Centimeters }
import ./compass
import ./cut { Cut }
import ./planting { Obstacle, Planting, are_others_alike }
import ./tag { Tag }
import ./tree { Tree }

pub type Question = height | direction | size | health | rubbing

pub data Draft { branch: Branch, rubs: List<Tag> = [], is_new: Bool, question: Question = :height }
pub Draft is Json

// Starts a new branch on `parent`, or on the trunk, from a guess at what's likely to come next.
pub fn sprouting(tree: Tree, parent: Tag?, cuts: [Cut] = []) -> Draft? {
  tag = try tree.free_tag(parent)
  branch = match parent {
    none => next_main(tree, tag)
    some(carrier) => side_branch(try cut.branch_after(tree, carrier, cuts), tag)
  }

  Draft { branch, is_new: true }
}

pub fn revising(tree: Tree, tag: Tag) -> Draft? {
  Draft { branch: try tree.get(tag), rubs: tree.rubbed_by(tag), is_new: false }
}

// Branches tend to spiral up a trunk.
fn next_main(tree: Tree, tag: Tag) -> Branch {
  below = tree.growing_on(none).max_by(main => main.start)
  Branch {
    tag,
    start: min((below?.start else 50) + 20, branch.most_centimeters),
    direction: compass.nearest((below?.direction.degrees() else -45) + 135),
    slope: :rising,
    length: 110,
    thickness: 25,
  }
}

fn side_branch(parent: Branch, tag: Tag) -> Branch {
  half: Centimeters = max(parent.length / 10 * 5, 5)
  Branch {
    tag,
    start: half,
    direction: compass.nearest(parent.direction.degrees() + 45),
    slope: :level,
    length: half,
    thickness: max(parent.thickness / 2, 3),
    health: if parent.health == :dead { :dead } else { :sound },
  }
}

// The branches that this one could rub against. Shortening one has ended its rubs for the year.
pub fn Draft.neighbors(self, planting: Planting) -> List<Tag> {
  tags = planting.tree.branches.map(other => other.tag)
  tags.filter(tag => tag != @branch.tag and not planting.is_cut(tag)).sorted()
}

pub fn Draft.questions(self, planting: Planting) -> List<Question> {
  Question.all.filter(question => question != :rubbing or not @neighbors(planting).is_empty())
}

// How far up the trunk or along its parent the branch may start. If the parent has been cut off or
// erased since the questions began, the answers can't be saved, but the slider still needs an end.
pub fn Draft.furthest_start(self, planting: Planting) -> Centimeters {
  parent = @branch.tag.parent() else return branch.most_centimeters
  if planting.standing(parent) is some(standing) { return standing.length }
  planting.tree.get(parent)?.length else branch.most_centimeters
}

// The first obstacle to saving these answers, with the question that gets past it, if one does.
pub fn Draft.to_ask_again(self, planting: Planting) -> (Obstacle, Question)? {
  for obstacle in planting.obstacles(@branch) {
    match obstacle {
      // The slider doesn't go that low, but an earlier version's did, and its answers may be open.
      // A new branch has no side branches, even if one that has since taken its tag does.
      :too_short => if not @is_new { return (obstacle, :size) }

      // What it grows from has been shortened since the questions began.
      :beyond_end => return (obstacle, :height)
      :gone => break
    }
  }

  none
}

// What's still true of open answers once the new year has forgotten `last_year`'s cuts. Otherwise
// saving them could give a shortened branch its old length or its rubs back.
pub fn Draft.carried_over(self, last_year: Planting) -> Draft? {
  is_shortened = last_year.is_cut(@branch.tag) and last_year.standing(@branch.tag) is not none
  if is_shortened or last_year.is_beyond_end(@branch) { return none }
  Draft { ..self, rubs: @rubs.filter(other => not last_year.is_cut(other)) }
}

// Returns the tag that the branch was saved under, or none if there's no longer a place for it.
// The tree may have changed since the questions began, here or in another tab.
pub fn Draft.save_to(self, edit planting: Planting) -> Tag? {
  spec before = old planting
  claim planting.made == before.made
  claim if result is none { identical(planting, before) }

  // A new branch never takes the place of another, and old answers never bring one back.
  claim if result is some(tag) { planting.tree.has(tag) and before.tree.has(tag) != @is_new }

  // What's saved is what was answered.
  claim if result is some(tag) {
    any now in planting.tree.branches { now == Branch { ..@branch, tag, is_kept: now.is_kept } }
      and every other: Tag {
        planting.tree.are_rubbing(tag, other)
          == (@rubs.has(other) and other != tag and planting.tree.has(other))
      }
  }

  // Answers about one branch never change another.
  claim if result is some(tag) { are_others_alike(before.tree, planting.tree, tag) }

  // No answers undo the owner's wish to keep a branch.
  claim every was in before.tree.branches {
    if was.is_kept {
      any now in planting.tree.branches { now.tag == was.tag and now.is_kept }
    }
  }

  var answers = copy @branch
  if not @is_new {
    answers.is_kept = try planting.tree.get(answers.tag)?.is_kept
  } else if planting.tree.has(answers.tag) {
    answers.tag = try planting.tree.free_tag(answers.tag.parent())
  }

  if planting.describe(answers, @rubs) { answers.tag } else { none }
}

// A tree, as its owner has described it.
import json { Json }
import ./branch { Branch, Centimeters }
import ./tag { Tag, tags_on }

pub data Rub { one: Tag, other: Tag }

pub type Tree { pub readonly branches: List<Branch> = [], pub readonly rubs: List<Rub> = [] }
  // No branch is listed twice, so a sum over the list counts each of them once.
  // allow(slow-guard): A young tree has a few dozen branches.
  claim every later in 0..@branches.size {
    every earlier in 0..later { @branches[earlier].tag != @branches[later].tag }
  }
  // No branch hangs in the air.
  // allow(slow-guard): A young tree has a few dozen branches.
  claim every branch in @branches {
    if branch.tag.parent() is some(parent) { @branches.any(other => other.tag == parent) }
  }
  // A rub is between two branches that are there, so a tag that's free to reuse has none.
  // allow(slow-guard): A young tree has a few dozen branches.
  claim every rub in @rubs {
    rub.one != rub.other
      and @branches.any(branch => branch.tag == rub.one)
      and @branches.any(branch => branch.tag == rub.other)
  }

pub Tree is Json

pub fn Tree.new() -> Tree { Tree {} }

pub fn Tree.has(self, tag: Tag) -> Bool { @branches.any(branch => branch.tag == tag) }

pub fn Tree.get(self, tag: Tag) -> Branch? { @branches.first_where(branch => branch.tag == tag) }

// The main branch that carries one of this tree's branches.
pub fn Tree.main_branch(self, tag: Tag) -> Branch {
  @get(Tag { limb: tag.limb }) else panic("no branch hangs in the air")
}

pub fn Tree.live_wood(self) -> Int { @branches.sum(branch => branch.live_wood()) }

// The branches that grow straight from `parent`, or from the trunk if that's none.
pub fn Tree.growing_on(self, parent: Tag?) -> List<Branch> {
  @branches.filter(branch => branch.tag.parent() == parent).sorted_by(branch => branch.tag)
}

// The branch that starts furthest along this one.
pub fn Tree.furthest_side(self, tag: Tag) -> Branch? {
  @branches.filter(branch => branch.tag.parent() == tag).max_by(branch => branch.start)
}

// The tag for one more branch on `parent`, or none if it has no room for another.
pub fn Tree.free_tag(self, parent: Tag?) -> Tag? {
  claim if result is some(tag) {
    every branch in @branches { branch.tag != tag }
  }

  tags_on(parent).first_where(tag => not @has(tag))
}

pub fn Tree.are_rubbing(self, one: Tag, other: Tag) -> Bool {
  claim result == any rub in @rubs {
    (rub.one == one and rub.other == other) or (rub.one == other and rub.other == one)
  }

  @rubs.has(Rub { one, other }) or @rubs.has(Rub { one: other, other: one })
}

pub fn Tree.rubbed_by(self, tag: Tag) -> List<Tag> {
  @branches.map(branch => branch.tag).filter(other => @are_rubbing(tag, other)).sorted()
}

// Adds a branch, or replaces the one that has its tag. Returns false if its parent isn't there.
pub fn Tree.put(edit self, branch: Branch) -> Bool {
  claim result == if branch.tag.parent() is some(parent) { (old self).has(parent) } else { true }
  claim if result { @branches.has(branch) } else { identical(self, old self) }
  claim every other in old @branches { other.tag == branch.tag or @branches.has(other) }
  claim every other in @branches { other == branch or (old @branches).has(other) }
  claim @rubs == old @rubs

  // A new branch inherits no rub from one that had its tag before.
  claim if not (old self).has(branch.tag) {
    every other: Tag { not @are_rubbing(branch.tag, other) }
  }

  if branch.tag.parent() is some(parent) and not @has(parent) { return false }
  match @branches.find_where(other => other.tag == branch.tag) {
    some(position) => @branches[position] = branch
    none => @branches.push(branch)
  }

  true
}

// Replaces the list of what a branch rubs against.
pub fn Tree.set_rubs(edit self, tag: Tag, others: [Tag]) {
  claim identical(@branches, old @branches)
  claim every other: Tag {
    @are_rubbing(tag, other) == (others.has(other) and other != tag and @has(tag) and @has(other))
  }

  claim @rubs.filter(rub => rub.one != tag and rub.other != tag)
    == (old @rubs).filter(rub => rub.one != tag and rub.other != tag)

  @rubs.retain(rub => rub.one != tag and rub.other != tag)
  for other in others {
    if other != tag and @has(tag) and @has(other) { @rubs.push(Rub { one: tag, other }) }
  }
}

// Removes some branches, everything that grows from them, and nothing else.
pub fn Tree.remove(edit self, tags: [Tag]) {
  claim @branches == (old @branches).filter(branch => not tags.any(tag => tag.carries(branch.tag)))

  // A rub goes if either of its branches does, and otherwise stays.
  claim every one: Tag {
    every other: Tag {
      @are_rubbing(one, other) == ((old self).are_rubbing(one, other) and @has(one) and @has(other))
    }
  }

  @branches.retain(branch => not is_carried(branch.tag, tags))
  @rubs.retain(rub => not is_carried(rub.one, tags) and not is_carried(rub.other, tags))
}

// Gives each branch the length that's left of it, and ends the rubs of the `shortened` ones.
pub fn Tree.shorten(edit self, shortened: [Tag], length_left: pure fn(Branch) -> Centimeters) {
  claim @branches == (old @branches).map(branch => branch.shortened(length_left(branch)))
  claim every one: Tag {
    every other: Tag {
      @are_rubbing(one, other)
        == ((old self).are_rubbing(one, other)
          and not shortened.has(one)
          and not shortened.has(other))
    }
  }

  @branches = @branches.map(branch => branch.shortened(length_left(branch)))
  @rubs.retain(rub => not shortened.has(rub.one) and not shortened.has(rub.other))
}

fn is_carried(tag: Tag, by: [Tag]) -> Bool { by.any(other => other.carries(tag)) }

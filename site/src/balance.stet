// How evenly a tree's live wood is spread round its trunk.
import ./compass { Direction }
import ./cut { Cut, live_wood_left }
import ./tree { Tree }

// The lean is 0% if the sides cancel out, and 100% if all the live wood is on one side.
pub data Lean { percent: Int, toward: Direction }

// The live wood on each side after some cuts, in the order of `Direction.all`. A side branch weighs
// on the side of the main branch that carries it, whichever way it points itself.
pub fn wood_by_side(tree: Tree, cuts: [Cut]) -> List<Int> {
  var sides = List.filled(Direction.all.size, 0)
  for branch in tree.branches {
    sides[Int(tree.main_branch(branch.tag).direction)] += live_wood_left(tree, branch, cuts)
  }

  sides
}

pub fn lean(tree: Tree, cuts: [Cut]) -> Lean { lean_of(wood_by_side(tree, cuts)) }

pub fn lean_of(sides: [Int]) -> Lean {
  if sides.sum() == 0 { return Lean { percent: 0, toward: :north } }

  eastward = F64(Direction.all.sum(side => sides[Int(side)] * side.eastward))
  northward = F64(Direction.all.sum(side => sides[Int(side)] * side.northward))
  thousandths = eastward.hypot(northward) / F64(sides.sum())
  Lean {
    percent: (thousandths / 10.0).round().to_int_clamped(),
    toward: compass.nearest(eastward.atan2(northward).to_degrees().round().to_int_clamped()),
  }
}

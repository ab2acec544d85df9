// Turns the answers about a tree into curves in space.
import ./branch { Branch }
import ./space { Spot }
import ./tree { Tree }

// A branch leaves its parent in a straight line, and bends toward the light as it goes.
pub data Bough { branch: Branch, base: Spot, straight: Spot, bend: Spot }

// A stretch of a bough, between two parts of the way along it.
pub data Stretch { from: F64 = 0.0, to: F64 = 1.0 }

pub fn Stretch.has(self, part: F64) -> Bool { @from <= part < @to }

// One of eleven evenly spaced parts, from 0 to 10.
pub fn Stretch.part(self, step: Int) -> F64 { @from + (@to - @from) * F64(step) / 10.0 }

pub data Skeleton { trunk_height: F64, trunk_thickness: F64, boughs: List<Bough> }

// `part` goes from 0 at the base to 1 at the tip.
pub fn Bough.at(self, part: F64) -> Spot {
  spot = @base + @straight * part + @bend * (part * part)

  // A long drooping branch lies along the grass.
  Spot { ..spot, up: max(spot.up, 2.0) }
}

// The part of the way along that's so many centimeters from the base.
pub fn Bough.part_at(self, centimeters: Int) -> F64 { F64(centimeters) / F64(@branch.length) }

// Damage is drawn over 30 cm at most. `depth` goes from 0 where it starts to 1.
pub fn Bough.in_damage(self, depth: F64) -> F64 {
  @part_at(@branch.damage_at) + @part_at(min(@branch.length - @branch.damage_at, 30)) * depth
}

// Nobody is asked about the trunk, since it's never cut. It's drawn to suit the branches.
pub fn of(tree: Tree) -> Skeleton {
  mains = tree.growing_on(none)
  highest = mains.map(branch => branch.start).max() else 0
  thickest = mains.map(branch => branch.thickness).max() else 0
  Skeleton {
    trunk_height: F64(max(highest + 70, 190)),
    trunk_thickness: F64(max(thickest * 8 / 5, 45)),
    boughs: tree.branches.map(branch => bough(tree, branch)),
  }
}

fn bough(tree: Tree, branch: Branch) -> Bough {
  length = F64(branch.length)
  bearing = F64(branch.direction.degrees())
  sway = if (branch.tag.limb + branch.tag.side) % 2 == 0 { 90.0 } else { -90.0 }
  bend = (Spot { up: 0.17 } + space.heading(bearing + sway, 0.0) * 0.05) * length
  reach = space.heading(bearing, F64(branch.slope.degrees)) * length
  Bough { branch, base: base_of(tree, branch), straight: reach - bend, bend }
}

fn base_of(tree: Tree, branch: Branch) -> Spot {
  parent_tag = branch.tag.parent() else return Spot { up: F64(branch.start) }
  parent = tree.get(parent_tag) else panic("no branch hangs in the air")
  bough(tree, parent).at(min(F64(branch.start) / F64(parent.length), 1.0))
}

// How far the tree spreads from its trunk.
pub fn Skeleton.radius(self) -> F64 {
  var radius = 120.0
  for bough in @boughs {
    radius = max(radius, Spot { ..bough.at(1.0), up: 0.0 }.length())
  }

  radius
}

// The largest scale at which the tree fits the picture from every side.
pub fn Skeleton.scale(self) -> F64 {
  var top = max(@trunk_height, 230.0)
  for bough in @boughs {
    tip = bough.at(1.0)
    top = max(top, tip.up + tip.east.hypot(tip.north) * space.tilt)
  }

  min((space.foot.x - 50.0) / @radius(), (space.foot.y - 50.0) / top)
}

// The place on each of two boughs where they come closest, leaving out their bases.
pub fn closest(one: Bough, other: Bough) -> (Spot, Spot) {
  parts = [0.25, 0.35, 0.45, 0.55, 0.65, 0.75, 0.85, 0.95]
  pairs = parts.flat_map(here => parts.map(there => (one.at(here), other.at(there))))
  pairs.min_by(((here, there)) => (here - there).length().ordered_bits())
    else panic("there are parts")
}

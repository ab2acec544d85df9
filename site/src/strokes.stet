// The SVG paths that a bough is drawn with. Twigs, leaves and fruit are only decoration, and come
// from a seed, so that a branch looks the same each time.
import random
import ./skeleton { Bough, Skeleton, Stretch }
import ./space { Camera, Point, Spot }

// Wood is drawn thicker than life, or a young branch would be a hairline.
const stoutness = 2.6

fn half_width(millimeters: F64, camera: Camera) -> F64 {
  max(millimeters / 20.0 * stoutness * camera.scale, 1.3)
}

pub fn girth(bough: Bough, camera: Camera) -> F64 {
  half_width(F64(bough.branch.thickness), camera)
}

fn spine(bough: Bough, stretch: Stretch, camera: Camera) -> List<Point> {
  List.filled_by(11, step => camera.see(bough.at(stretch.part(step))))
}

pub fn center_line(bough: Bough, stretch: Stretch, camera: Camera) -> Text {
  "M" + spine(bough, stretch, camera).map(point => point.pair()).join("L")
}

pub fn outline(bough: Bough, stretch: Stretch, camera: Camera) -> Text {
  tapered(spine(bough, stretch, camera), stretch, girth(bough, camera))
}

pub fn trunk(skeleton: Skeleton, camera: Camera) -> Text {
  points =
    List.filled_by(11, step => camera.see(Spot { up: skeleton.trunk_height * F64(step) / 10.0 }))
  half = half_width(skeleton.trunk_thickness, camera)
  (x, y) = (space.foot.x, space.foot.y)
  roots =
    "M{x + half * 2.2} {y + 3.0}Q{x + half} {y - 2.0} {x + half * 0.9} {y - 30.0}H{x - half * 0.9}"
      + "Q{x - half} {y - 2.0} {x - half * 2.2} {y + 3.0}Q{x} {y + 13.0} {x + half * 2.2} {y + 3.0}Z"
  tapered(points, Stretch {}, half) + roots
}

// A stretch of a shape that has a round base and a narrow tip. It follows `points`.
fn tapered(points: [Point], stretch: Stretch, half: F64) -> Text {
  last = points.size - 1
  var left = List<Text>(), right = List<Text>()
  for at, point in points {
    along = (points[min(at + 1, last)] - points[max(at - 1, 0)]).unit()
    across = along.turned(90.0) * (0.8 + (half - 0.8) * max(1.0 - stretch.part(at), 0.0).pow(0.75))
    left.push((point + across).pair())
    right.push((point - across).pair())
  }

  base = if stretch.from == 0.0 { "A{half} {half} 0 0 0 {left[0]}" } else { "" }
  "M{(left + right.reversed()).join("L")}{base}Z"
}

pub data Twig { from: Spot, to: Spot }

pub fn twigs_on(bough: Bough, stretch: Stretch) -> List<Twig> {
  tag = bough.branch.tag
  count = bough.branch.length / 11
  parts = List.filled_by(count, at => 1.0 - 0.72 * F64(at) / F64(count))
  twigs = sprout(
    parts.map(part => bough.at(part)),
    bough.straight / bough.straight.length(),
    tag.limb * 1000 + tag.side * 30 + tag.shoot,
  )

  // They run from the tip toward the base.
  twigs[parts.count(part => part > stretch.to)..parts.count(part => part > stretch.from)]
}

pub fn twigs_on_trunk(skeleton: Skeleton) -> List<Twig> {
  sprout(
    List.filled_by(7, at => Spot { up: skeleton.trunk_height - 9.0 * F64(at) }),
    Spot { up: 0.2 },
    1,
  )
}

fn sprout(roots: [Spot], onward: Spot, seed: Int) -> List<Twig> {
  var rng = random.new(seed), twigs = List<Twig>()
  for from in roots {
    outward = space.heading(rng.float() * 360.0, rng.float() * 95.0 - 25.0)
    twigs.push(Twig { from, to: from + (outward + onward * 0.6) * (5.0 + rng.float() * 8.0) })
  }

  twigs
}

pub fn twig_lines(twigs: [Twig], camera: Camera) -> Text {
  twigs.map(twig => "M{camera.see(twig.from).pair()}L{camera.see(twig.to).pair()}").join("")
}

// A dot at the tip of every `nth` twig, which a round stroke turns into a bud, a flower or an
// apple.
pub fn dots(twigs: [Twig], camera: Camera, nth: Int = 1, drop: F64 = 0.0) -> Text {
  var path = ""
  for at, twig in twigs {
    if at % nth == nth / 2 {
      path.add("M{camera.see(twig.to - Spot { up: drop }).pair()}h0.01")
    }
  }

  path
}

// A fan of leaves on each twig, at these angles from it.
pub fn leaves(twigs: [Twig], camera: Camera, angles: [F64], centimeters: F64) -> Text {
  var path = ""
  for twig in twigs {
    stalk = camera.see(twig.to)
    onward = (stalk - camera.see(twig.from)).unit() * (centimeters * camera.scale)
    for angle in angles {
      blade = onward.turned(angle)
      (middle, bulge) = (stalk + blade * 0.5, blade.turned(90.0) * 0.5)
      path.add("M{stalk.pair()}Q{(middle + bulge).pair()} {(stalk + blade).pair()}")
      path.add("Q{(middle - bulge).pair()} {stalk.pair()}")
    }
  }

  path
}

// Five petals round the tip of each twig.
pub fn petals(twigs: [Twig], camera: Camera) -> Text {
  var path = ""
  for twig in twigs {
    heart = camera.see(twig.to)
    first = (heart - camera.see(twig.from)).unit() * (2.6 * camera.scale)
    for petal in 0..5 {
      path.add("M{(heart + first.turned(72.0 * F64(petal))).pair()}h0.01")
    }
  }

  path
}

// A transform that puts a mark on the bough, with its x axis along the wood.
pub fn placed(bough: Bough, camera: Camera, part: F64) -> Text {
  point = camera.see(bough.at(part))
  along = camera.see(bough.at(part + 0.02)) - point
  "translate({point.pair()}) rotate({along.y.atan2(along.x).to_degrees().to_fixed(0)})"
}

import ./helpers { Sketch, a, a1, stick, tree_of }

test "a branch starts and ends where the answers say" {
  boughs = of(tree_of([stick(a, :east, 100, start: 80), stick(a1, :north, 40, start: 50)])).boughs

  // 100 cm at 38 degrees goes 78.8 cm out and 61.6 cm up.
  expect boughs[0].at(0.0) == Spot { up: 80.0 }
  expect (boughs[0].at(1.0) - Spot { east: 78.8, up: 141.6 }).length() < 0.1
  expect boughs[1].at(0.0) == boughs[0].at(0.5)
}

test "any tree fits the picture from any side" (sketch: Sketch, bearing: u16) {
  skeleton = of(sketch.tree())
  camera = space.Camera { bearing, scale: skeleton.scale() }
  for bough in skeleton.boughs {
    tip = camera.see(bough.at(1.0))
    expect 0.0 < tip.x < space.width and 0.0 < tip.y < space.height
  }
}

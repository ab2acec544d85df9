// The drawing of a tree. Its colors are in picture.css.
import ./compass { Direction }
import ./cut { Cut }
import ./skeleton { Bough, Skeleton, Stretch }
import ./space { Camera, Spot }
import ./strokes { Twig }
import ./tag { Tag }
import ./tree { Tree }

pub table Season | label: Str {
  winter         | "Winter"
  spring         | "In blossom"
  autumn         | "In fruit"
}

// What to draw. The wood that `gone` takes is left out, what `marked` takes is red, and what
// `later` takes is blue. Each of `numbered` gets a cutting line and its number, and
// `focus` stands out from the rest.
pub data Scene {
  tree: Tree,
  gone: List<Cut> = [],
  marked: List<Cut> = [],
  later: List<Cut> = [],
  numbered: List<(Int, Cut)> = [],
  focus: Tag? = none,
  // Only main branches and those with a numbered cut get tags.
  has_few_tags: Bool = false,
  season: Season = :winter,
}

// How many centimeters of a bough some cuts leave.
pub fn Scene.length_left(self, bough: Bough, cuts: [Cut]) -> Int {
  if cut.is_gone(@tree, bough.branch.tag, cuts) { 0 } else { cut.length_left(bough.branch, cuts) }
}

// A little off south, so that none of the eight directions points straight at the viewer.
pub const first_bearing = 195

// `overlay` draws on top of the tree, with the camera that it was drawn by.
pub view Picture(
  scene: Scene,
  label: Str,
  bearing: Int = first_bearing,
  overlay: view(Skeleton, Camera),
  on.pick: Tag,
) {
  live frame = skeleton.of(scene.tree)
  live camera = Camera { bearing, scale: @frame.scale() }

  <svg class="picture" viewBox="0 0 {space.width} {space.height}" role="img" aria-label={label}>
    <Ground radius={@frame.radius()} camera={@camera}/>
    for layer in back_to_front(@frame, @camera) key layer?.branch.tag.label() else "trunk" {
      match layer {
        none => <Trunk frame={@frame} camera={@camera} season={scene.season}/>
        some(bough) => <Limb
          bough={bough}
          scene={scene}
          camera={@camera}
          on.pick={on.pick(bough.branch.tag)}
        />
      }
    }
    overlay(@frame, @camera)
  </svg>
}

// None stands for the trunk.
fn back_to_front(frame: Skeleton, camera: Camera) -> List<Bough?> {
  var layers: List<Bough?> = [none]
  for bough in frame.boughs { layers.push(bough) }
  layers.sorted_by(layer => -camera.depth(layer?.at(0.5) else Spot {}).to_int_clamped())
}

view Ground(radius: F64, camera: Camera) {
  live across = radius * camera.scale

  <path
    class="hills"
    d="M-900 440Q-500 380-150 425Q80 380 330 432Q600 375 850 420Q1200 380 1540 440V900H-900Z"
  />
  <path class="grass" d="M-900 470Q320 425 1540 470V1400H-900Z"/>
  <ellipse class="ring" cx={space.foot.x} cy={space.foot.y} rx={@across} ry={@across * space.tilt}/>
  <ellipse class="mulch" cx={space.foot.x} cy={space.foot.y + 2.0} rx="62" ry="14"/>
  for side in [Direction.north, :east, :south, :west] {
    point = camera.see(space.level(side) * radius)
    <g class="bearing" transform="translate({point.pair()})">
      <ellipse rx="17" ry="12"/>
      <text>{side.short}</text>
    </g>
  }
}

view Trunk(frame: Skeleton, camera: Camera, season: Season) {
  live twigs = strokes.twigs_on_trunk(frame)

  <g class="trunk">
    <path class="twigs" d={strokes.twig_lines(@twigs, camera)}/>
    <path class="wood" d={strokes.trunk(frame, camera)}/>
    <Growth twigs={@twigs} camera={camera} season={season}/>
  </g>
}

// A bough is drawn in pieces that end where it's cut, so that each can have its color, or fall.
view Limb(bough: Bough, scene: Scene, camera: Camera, on.pick) {
  live lengths = [scene.gone, scene.marked, scene.later].map(cuts => scene.length_left(bough, cuts))
  live joints = Set.of(@lengths + [0, bough.branch.length]).keys().sorted()

  for at in 1..@joints.size key @joints[at - 1] {
    <Piece
      bough={bough}
      from={@joints[at - 1]}
      to={@joints[at]}
      scene={scene}
      camera={camera}
      on.pick={on.pick()}
    />
  }
}

view Piece(bough: Bough, from: Int, to: Int, scene: Scene, camera: Camera, on.pick) {
  live tag = bough.branch.tag
  live health = bough.branch.health
  live stretch = Stretch { from: bough.part_at(from), to: bough.part_at(to) }
  live twigs = strokes.twigs_on(bough, @stretch)
  live girth = strokes.girth(bough, camera)
  live is_marked = from >= scene.length_left(bough, scene.marked)
  live is_in_focus =
    scene.focus is some(focus) and focus.carries(@tag) and (@is_marked or scene.marked.is_empty())

  // A click here is only a shortcut, since the lists beside the picture do the same by keyboard.
  <g
    role="presentation"
    class="limb"
    class.gone={from >= scene.length_left(bough, scene.gone)}
    class.marked={@is_marked}
    class.later={from >= scene.length_left(bough, scene.later)}
    class.focus={@is_in_focus}
    data-tag={@tag.label()}
    data-health={@health.name}
    on.click={on.pick()}
  >
    <path
      class="halo"
      d={strokes.center_line(bough, @stretch, camera)}
      stroke-width={@girth * 2.0 + 14.0}
    />
    <path class="twigs" d={strokes.twig_lines(@twigs, camera)}/>
    <path class="wood" d={strokes.outline(bough, @stretch, camera)}/>
    if @health == :cankered {
      for spot in 0..3 {
        part = bough.in_damage(F64(spot) / 3.0)
        if not @stretch.has(part) { continue }
        <ellipse
          class="canker"
          transform={strokes.placed(bough, camera, part)}
          rx={@girth + 3.0}
          ry={@girth * 0.8 + 1.0}
        />
      }
    }
    if @health == :broken and @stretch.has(bough.in_damage(0.0)) {
      <path
        class="split"
        transform={strokes.placed(bough, camera, bough.in_damage(0.0))}
        d="M0-3l11-3-6-8 15 9-5 3 19 3-11 4 7 9-16-8 4-4Z"
      />
    }
    if to < bough.branch.length and to == scene.length_left(bough, scene.gone) {
      <ellipse
        class="wound"
        transform={strokes.placed(bough, camera, @stretch.to)}
        rx="2"
        ry={@girth * 0.8 + 1.0}
      />
    }
    if @health != :dead {
      <Growth twigs={@twigs} camera={camera} season={scene.season}/>
    }
  </g>
}

view Growth(twigs: List<Twig>, camera: Camera, season: Season) {
  match season {
    :winter => <path class="buds" d={strokes.dots(twigs, camera)}/>
    :spring => {
      <path class="leaves young" d={strokes.leaves(twigs, camera, [-95.0, 10.0, 110.0], 11.0)}/>
      <path class="petals" d={strokes.petals(twigs, camera)} stroke-width={3.9 * camera.scale}/>
      <path class="hearts" d={strokes.dots(twigs, camera)} stroke-width={2.4 * camera.scale}/>
    }
    :autumn => {
      <path
        class="leaves shaded"
        d={strokes.leaves(twigs, camera, [-130.0, -20.0, 85.0, 175.0], 16.0)}
      />
      <path class="leaves" d={strokes.leaves(twigs, camera, [-70.0, 30.0, 130.0], 14.0)}/>
      <path
        class="apples"
        d={strokes.dots(twigs, camera, nth: 4, drop: 7.0)}
        stroke-width={10.0 * camera.scale}
      />
      <path
        class="shine"
        d={strokes.dots(twigs, camera, nth: 4, drop: 5.0)}
        stroke-width={2.4 * camera.scale}
      />
    }
  }
}

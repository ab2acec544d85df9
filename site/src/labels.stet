// What's written on a picture: each branch's tag, each cut's number, and a spark at each rub.
import ./cut { Cut, is_cut, is_gone }
import ./picture { Scene }
import ./pins { Pin }
import ./skeleton { Bough, Skeleton }
import ./space { Camera }
import ./strokes
import ./tag { Tag }

// A numbered cut, which is `part` of the way along its bough.
data Mark { key number: Int, bough: Bough, part: F64 }

// Returns none once the cut's wood has gone.
fn mark(scene: Scene, standing: [Bough], number: Int, next: Cut) -> Mark? {
  bough = try find(standing, next.tag)
  if not cut.is_there(scene.tree, scene.gone, next) { return none }
  Mark { number, bough, part: if next.to is some(to) { bough.part_at(to) } else { collar(bough) } }
}

fn is_tagged(scene: Scene, tag: Tag) -> Bool {
  not scene.has_few_tags or tag.is_main() or scene.numbered.any(((_, cut)) => cut.tag == tag)
}

pub view Labels(scene: Scene, frame: Skeleton, camera: Camera, on.pick: Tag) {
  live standing =
    frame.boughs.filter(bough => not is_gone(scene.tree, bough.branch.tag, scene.gone))
  live cuts = scene.numbered.filter_map(((number, cut)) => mark(scene, @standing, number, cut))
  live tagged = @standing.filter(bough => is_tagged(scene, bough.branch.tag))
  live placed = pins.spread(
    @cuts.map(it => below(it, camera)) + @tagged.map(
      bough => beyond_tip(bough, bough.part_at(scene.length_left(bough, scene.gone)), camera)
    )
  )

  for rub in scene.tree.rubs key "{rub.one.label()} {rub.other.label()}" {
    if [rub.one, rub.other].any(tag => is_cut(scene.tree, tag, scene.gone)) { continue }
    one = find(@standing, rub.one) else continue
    other = find(@standing, rub.other) else continue
    <Spark one={one} other={other} camera={camera}/>
  }
  for at, bough in @tagged key bough.branch.tag.label() {
    tag = bough.branch.tag
    pin = @placed[@cuts.size + at]
    <g
      role="presentation"
      class="tag"
      data-tag={tag.label()}
      class.focus={scene.focus == tag}
      on.click={on.pick(tag)}
    >
      <path class="string" d="M{pin.target.pair()}L{pin.at.pair()}"/>
      <g transform="translate({pin.at.pair()})">
        <g class="ticket">
          <rect
            x={-7 - 5 * tag.label().size}
            y="-11"
            width={14 + 10 * tag.label().size}
            height="22"
            rx="5"
          />
          <text>{tag.label()}</text>
        </g>
      </g>
    </g>
  }
  for at, it in @cuts {
    <CuttingLine bough={it.bough} part={it.part} pin={@placed[at]} camera={camera}/>
  }

  // The numbers come last, so that no line is drawn across one.
  for at, it in @cuts {
    <g
      class="cut-mark"
      data-tag={it.bough.branch.tag.label()}
      transform="translate({@placed[at].at.pair()})"
    >
      <g class="ticket"><circle r="13"/><text>"{it.number}"</text></g>
    </g>
  }
}

view CuttingLine(bough: Bough, part: F64, pin: Pin, camera: Camera) {
  live reach = strokes.girth(bough, camera) + 7.0

  <g class="cutting-line" data-tag={bough.branch.tag.label()}>
    <path class="pointer" d="M{pin.target.pair()}L{pin.at.pair()}"/>
    <g transform={strokes.placed(bough, camera, part)}>
      <path class="blade edge" d="M0 {-@reach}V{@reach}"/>
      <path class="blade" d="M0 {-@reach}V{@reach}"/>
    </g>
  </g>
}

// The part of the way along a bough at which it's clear of what it grows from.
fn collar(bough: Bough) -> F64 { min(10.0 / F64(bough.branch.length), 0.5) }

fn below(it: Mark, camera: Camera) -> Pin {
  target = camera.see(it.bough.at(it.part))
  along = (camera.see(it.bough.at(0.5)) - camera.see(it.bough.base)).unit()
  Pin { target, at: target + along.turned(if along.x > 0.0 { 65.0 } else { -65.0 }) * 36.0 }
}

fn find(boughs: [Bough], tag: Tag) -> Bough? {
  boughs.first_where(bough => bough.branch.tag == tag)
}

// `end` is the part of the bough that's standing.
fn beyond_tip(bough: Bough, end: F64, camera: Camera) -> Pin {
  tip = camera.see(bough.at(end))
  Pin { target: tip, at: tip + (tip - camera.see(bough.at(end * 0.8))).unit() * 26.0 }
}

// The answers are rough, so two branches that rub may not quite touch in the drawing. A dotted line
// then joins them.
view Spark(one: Bough, other: Bough, camera: Camera) {
  live spots = skeleton.closest(one, other)
  live from = camera.see(@spots.0)
  live to = camera.see(@spots.1)

  <g class="rub">
    <path class="link" d="M{@from.pair()}L{@to.pair()}"/>
    <path
      class="spark"
      transform="translate({((@from + @to) / 2.0).pair()})"
      d="M0-12l3 7 7-3-4 7 7 4-8 2 1 8-6-6-6 6 1-8-8-2 7-4-4-7 7 3Z"
    />
  </g>
}

// A labeled picture that the owner can walk round, to match it to the tree in front of them.
import ./compass
import ./labels { Labels }
import ./picture { Picture, Scene }
import ./tag { Tag }

const degrees_per_pixel = 0.6

// A click may move this many pixels, and still be a click.
const most_jitter = 5.0

pub view Viewer(scene: Scene, label: Str, edit bearing: Int, on.pick: Tag) {
  // Where a drag began: the pointer's x, and the bearing at the time.
  var grip: (F64, Int)? = none
  var has_turned = false

  fn take_hold(event: PointerEvent) {
    @grip = (event.client_x, @bearing)
    @has_turned = false
  }

  fn drag(event: PointerEvent) {
    (from, first) = @grip else return
    moved = event.client_x - from
    if moved.abs() > most_jitter { @has_turned = true }
    if @has_turned {
      @bearing = (first + (moved * degrees_per_pixel).to_int_clamped()).floor_mod(360)
    }
  }

  // A drag that ends on the branch where it began is also reported as a click.
  fn pick(tag: Tag) {
    if not @has_turned { on.pick(tag) }
  }

  // The two handlers are on different elements, since one that has both captures the pointer, and
  // the branches in it would never hear a click.
  <figure
    class="viewer sky"
    on.pointermove={drag(event)}
    on.pointerup={@grip = none}
    on.pointerleave={@grip = none}
  >
    <div class="canvas" on.pointerdown={take_hold(event)}>
      <Picture scene={scene} label={label} bearing={@bearing} on.pick={pick(value)}>
        view overlay(frame, camera) {
          if scene.season == :winter {
            <Labels scene={scene} frame={frame} camera={camera} on.pick={pick(value)}/>
          }
        }
      </Picture>
    </div>
    <figcaption>
      <span>"Seen from the {compass.nearest(@bearing).label}"</span>
      <input
        type="range"
        aria-label="Walk round the tree"
        min="0"
        max="360"
        step="5"
        value={edit @bearing}
      />
    </figcaption>
  </figure>
}

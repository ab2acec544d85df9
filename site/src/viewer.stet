// A labeled picture that the owner can walk round, to match it to the tree in front of them.
import ./compass
import ./labels { Labels }
import ./picture { Picture, Scene }
import ./tag { Tag }

const degrees_per_pixel = 0.6

pub view Viewer(scene: Scene, label: Str, edit bearing: Int, on.pick: Tag) {
  // Where a drag began: the pointer's x, and the bearing at the time.
  var grip: (F64, Int)? = none

  fn drag(event: PointerEvent) {
    // The button may have been let go outside the picture.
    if event.pressure == 0.0 and not event.touch { @grip = none }
    (from, first) = @grip else return
    turn = ((event.client_x - from) * degrees_per_pixel).to_int_clamped()
    @bearing = (first + turn).floor_mod(360)
  }

  // The two handlers are on different elements, since one that has both captures the pointer, and
  // the branches in it would never hear a click.
  <figure
    class="viewer sky"
    on.pointermove={drag(event)}
    on.pointerup={@grip = none}
    on.pointercancel={@grip = none}
  >
    <div class="canvas" on.pointerdown={@grip = (event.client_x, @bearing)}>
      <Picture scene={scene} label={label} bearing={@bearing} on.pick={on.pick(value)}>
        view overlay(frame, camera) {
          if scene.season == :winter {
            <Labels scene={scene} frame={frame} camera={camera} on.pick={on.pick(value)}/>
          }
        }
      </Picture>
    </div>
    <figcaption>
      <span>"Seen from the {compass.nearest(@bearing).label}"</span>
      <input
        type="range"
        aria-label="Walk round the tree"
        min="0"
        max="360"
        step="5"
        value={edit @bearing}
      />
    </figcaption>
  </figure>
}

// Finds room in the picture for labels, so that they don't cover each other.
import ./space { Point }

// A label is drawn `at` one point, with a line to the `target` that it's about.
pub data Pin { target: Point, at: Point }

// This is wide enough for the larger labels that a phone gets.
pub const spacing = 38.0

// Each pin goes as near as it can to where it asks to be. The earlier ones choose first.
pub fn spread(wishes: [Pin]) -> List<Pin> {
  var pins = List<Pin>()
  for wish in wishes {
    free = places_near(wish.at).first_where(place => {
      is_in_picture(place) and pins.all(pin => (pin.at - place).length() >= spacing)
    })

    pins.push(Pin { ..wish, at: free else wish.at })
  }

  pins
}

fn places_near(center: Point) -> List<Point> {
  var places: List<Point> = [center]
  for ring in 1..=6 {
    for turn in 0..10 {
      places.push(center + Point { y: -14.0 * F64(ring) }.turned(36.0 * F64(turn)))
    }
  }

  places
}

fn is_in_picture(point: Point) -> Bool {
  margin = spacing / 2.0
  margin <= point.x <= space.width - margin and margin <= point.y <= space.height - margin
}

test "labels that want the same corner are moved apart, and stay in the picture" {
  pins = spread(List.filled(4, Pin { target: Point {}, at: Point { x: 10.0, y: 60.0 } }))
  for at, pin in pins {
    expect is_in_picture(pin.at)
    expect pins[..at].all(other => (other.at - pin.at).length() >= spacing)
  }
}

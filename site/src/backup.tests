import ./advice
import ./branch { Centimeters }
import ./helpers { Sketch, Slot, f, pruning_day }
import ./orchard { Orchard }

fn example_copy() -> Text {
  var garden = Orchard()
  garden.plant_example()
  expect garden.report(orchard.example_id, f, pruning_day)
  garden.back_up(orchard.example_id, "mark", pruning_day)?.written() else panic("it was planted")
}

test "any tree reaches an empty garden with the same answers, cuts, dates and advice" (
  name: Text,
  sketch: Sketch,
  limit: Limit,
  reported: [(Slot, Centimeters?, Slot); 3],
) {
  var planting = Planting(name, tree: sketch.tree())
  for (slot, to, days) in reported {
    day = pruning_day.plus_days(days) else pruning_day
    _ = planting.report(helpers.sketch_tags[slot], limit, day, to: to)
  }

  var garden = Orchard()
  garden.set_limit(limit)
  id = garden.adopt(
    read_from(Backup { mark: "mark", saved_on: pruning_day, limit, planting }.written())
  )
  opened = garden.trees.get(id else panic("it's new here")) else panic("it was added")
  expect opened == planting
  expect advice.advise(opened.tree, garden.yearly_limit, made: opened.cuts())
    == advice.advise(planting.tree, limit, made: planting.cuts())
}

test "however a copy is cut short, it's refused" {
  good = example_copy().bytes
  for size in 1..good.size {
    if size < 22 {
      expect read_from(good[..size]) fails Flaw.not_a_copy
    } else {
      expect read_from(good[..size]) fails Flaw.incomplete
    }
  }
}

test "a copy that breaks a rule, or has something from a later version, is refused" {
  (good, bad) = each(
    (`"length":125`, `"length":900`),
    (`"damage_at":0`, `"damage_at":300`),
    (`"limit":20`, `"limit":90`),
    (`"cut":{"tag":{"limb":6`, `"cut":{"tag":{"limb":9`),
    (`"tag":{"limb":8`, `"tag":{"limb":7`),
    (`"limb":2,"side":1`, `"limb":9,"side":1`),
    (`"on":"2027-01-09"`, `"on":"2027-13-09"`),
    (`"made":`, `"grafts":[],"made":`),
  )
  expect read_from(example_copy().replace(good, bad)) fails Flaw.altered
}

test "JSON of another kind isn't taken for a copy" {
  expect read_from(each("\{}", "[]", "null", json.encode(Orchard()))) fails Flaw.not_a_copy
}

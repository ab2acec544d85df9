// One real tree, on two phones that hear of each other only through copies. A branch is known here
// by its thickness, which no other ever has, so these tests don't go by tags or by the record.
import time { Date }
import ./backup { Backup }
import ./branch { Branch, Centimeters }
import ./cut
import ./going_back
import ./helpers { a, a1, a1a, b, c, stick, tree_of }
import ./planting { Planting }
import ./tag { Tag }

type Which = Int where 0 <= it < 2
type Pick = Int where 0 <= it < 6

type Step =
  | sprout(Which, on: Pick?)
  | take_off(Which, Pick)
  | shorten(Which, Pick)
  | keep(Which, Pick)
  | go_back(Which, to: Pick)

// Several things happen in each season, and then each phone saves a copy.
data Season { steps: [Step; 3], months: Months }

type Months = Int where 2 <= it <= 14

// `reported` has the cuts that were reported on this phone, and `left` what they left of each
// branch.
data Phone { planting: Planting, reported: List<Tag> = [], left: Map<Int, Int> = Map() }

data World { phones: List<Phone>, shelf: List<Backup> = [], today: Date, grown: Int = 20 }

fn Phone.standing(self) -> List<Branch> {
  cut.tree_after(@planting.tree, @planting.cuts()).branches
}

fn Phone.pick(self, pick: Pick) -> Branch? {
  standing = @standing()
  if standing.is_empty() { none } else { standing[pick % standing.size] }
}

// The page offers nothing else until a new year that's due has been started.
fn World.open(edit self, which: Which) -> edit Phone {
  @phones[which].planting.start_new_year(@today)
  @phones[which]
}

fn World.sprout(edit self, which: Which, on: Pick?) {
  @grown += 1
  thickness = @grown
  edit phone = @open(which)
  parent = on.map(pick => phone.pick(pick)) else none
  tag = phone.planting.tree.free_tag(parent?.tag) else return
  start = parent?.length else (100 + thickness)
  expect phone.planting.describe(Branch { ..stick(tag, :south, 100, start: start), thickness }, [])
}

fn World.report(edit self, which: Which, pick: Pick, is_whole: Bool) {
  today = @today
  edit phone = @open(which)
  chosen = phone.pick(pick) else return
  before = phone.standing()
  to = if is_whole { none } else { Centimeters.of(chosen.length - 30) }
  expect phone.planting.report(chosen.tag, 20, today, to: to)
  phone.reported.push(chosen.tag)
  for was in before {
    length = phone.standing().first_where(it => it.thickness == was.thickness)?.length else 0
    if length < was.length { phone.left[was.thickness] = length }
  }
}

fn World.keep(edit self, which: Which, pick: Pick) {
  edit phone = @open(which)
  if phone.pick(pick) is some(chosen) { phone.planting.set_kept(chosen.tag, true) }
}

fn World.save(edit self) {
  for phone in @phones {
    @shelf.push(Backup { mark: "mark", saved_on: @today, limit: 20, planting: phone.planting })
  }
}

fn World.go_back(edit self, which: Which, saved: Backup) {
  today = @today
  elsewhere = copy @phones[1 - which].reported
  edit phone = @phones[which]
  before = copy phone.planting
  kept = phone.standing().filter(it => it.is_kept and not elsewhere.any(tag => tag.carries(it.tag)))
  going_back.restore(edit phone.planting, saved, today) catch _ {
    expect phone.planting == before

    // A copy that's just like the tree is never out of date.
    expect saved.planting != before
  }

  for now in phone.standing() {
    expect now.length <= (phone.left.get(now.thickness) else 100)
  }

  // A kept branch that nobody has cut is still kept, and has its own answers or the copy's.
  for was in kept {
    now = phone.planting.standing(was.tag) else panic("a kept branch was lost")
    in_copy = saved.planting.standing(was.tag)
    expect now.is_kept and (now.thickness == was.thickness or now.thickness == in_copy?.thickness)
  }
}

fn planted() -> World {
  branches = [a, a1, a1a, b, c].map(tag => Branch {
    ..stick(tag, :north, 100, start: 60),
    thickness: 3 * tag.limb + tag.side + tag.shoot,
  })

  phone = Phone { planting: Planting("Cox", tree: tree_of(branches)) }
  World { phones: [phone, phone], today: helpers.pruning_day }
}

test "going back to any copy brings back no wood that was cut here, and loses no kept branch" (
  seasons: [Season; 7],
) {
  var world = planted()
  world.save()
  for season in seasons {
    for step in season.steps {
      match step {
        :sprout(which, on) => world.sprout(which, on)
        :take_off(which, pick) => world.report(which, pick, true)
        :shorten(which, pick) => world.report(which, pick, false)
        :keep(which, pick) => world.keep(which, pick)
        :go_back(which, to) => world.go_back(
          which,
          copy world.shelf[(world.shelf.size - 1 - to).floor_mod(world.shelf.size)],
        )
      }
    }

    world.save()
    world.today = world.today.plus_months(season.months) else panic("it's not that late")
  }

  for saved in world.shelf {
    for which in 0..2 {
      var tried = copy world
      tried.go_back(which, saved)
    }
  }
}

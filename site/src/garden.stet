// The owner's trees and the designer's limit, which are saved in the browser.
import json { Json }
import locale
import storage
import time { Date }
import ./cut { Cut }
import ./example
import ./limit { Limit }
import ./planting { Planting }

const example_id = 0

data Saved {
  yearly_limit: Limit = limit.usual,
  trees: Map<Int, Planting> = Map(),
  next_id: Int = 1,
}

Saved is Json

live store = storage.slot("garden", Saved {})

pub live yearly_limit = @store.value.yearly_limit
pub live trees = @store.value.trees

pub fn today() -> Date { locale.local_date(Clock.now()) else time.date(Clock.now()) }

pub fn set_limit(percent: Limit) { @store.change(saved => saved.yearly_limit = percent) }

// Returns the new tree's id.
pub fn plant() -> Int {
  @store.change(saved => {
    id = saved.next_id
    saved.trees[id] = Planting(if id == 1 { "My apple tree" } else { "Apple tree {id}" })
    saved.next_id += 1
    id
  })
}

// If the example is in the garden already, it's left as it is.
pub fn plant_example() -> Int {
  @store.change(saved => {
    _ = saved.trees.get_or_insert(example_id, Planting("The example tree", tree: example.apple))
  })

  example_id
}

pub fn forget(id: Int) {
  @store.change(saved => saved.trees.retain((other, _) => other != id))
}

// Returns none if the tree has been deleted in another tab.
pub fn change<R: Owned>(id: Int, make_change: pure fn(edit Planting) -> R) -> ignorable R? {
  @store.change(saved => {
    if edit saved.trees.get(id) is some(planting) { some(make_change(edit planting)) } else { none }
  })
}

// Checks the cut against what's saved now, which another tab may have changed.
pub fn record(id: Int, made: Cut) -> Bool {
  day = today()
  @store.change(saved => {
    limit_now = saved.yearly_limit
    edit saved.trees.get(id) is some(planting) and planting.record(made, limit_now, day)
  })
}

// Keeps the orchard in the browser. Each change is made to what's saved now, which another tab may
// have changed.
import locale
import page
import storage
import time { Date }
import ./backup { Backup }
import ./branch { Centimeters }
import ./cut { Cut }
import ./limit { Limit }
import ./orchard { Link, Orchard }
import ./planting { Planting, Recorded }
import ./tag { Tag }

// Only `:unsent` outlasts a browser that's killed. Earlier versions saved in `:local`, and what
// they left there stands in until the first change.
live earlier = storage.slot("garden", Orchard())
live store = storage.slot("garden", @earlier.value, area: :unsent, on.outside_change: apply_link())

pub live yearly_limit = @store.value.yearly_limit
pub live trees = @store.value.trees
pub live marks = @store.value.marks

live is_unreadable = @store.is_unreadable or (@store.found is none and @earlier.is_unreadable)

// The next change replaces what couldn't be read, and a designer's link makes one at once.
var was_unreadable = @is_unreadable

pub live has_lost_save = @was_unreadable or @is_unreadable

pub fn today() -> Date { locale.local_date(Clock.now()) else time.date(Clock.now()) }

pub fn set_limit(percent: Limit) { @store.change(saved => saved.set_limit(percent)) }

// The designer's link that opened this tab.
var followed: Link? = none

pub fn follow_link(percent: Limit) {
  @followed = Link { visit: page.uuid(), percent }
  apply_link()
}

// What a crash took comes back a moment after the page opens, in place of the garden that the link
// has just changed. Another tab's change differs from that in having the link's visit on record.
fn apply_link() {
  link = @followed else return
  if @store.value.has_followed(link) { return }
  @was_unreadable = @has_lost_save
  @store.change(saved => saved.follow(link))
}

// Returns the new tree's id.
pub fn plant() -> Int { @store.change(saved => saved.plant()) }

pub fn plant_example() -> Int {
  @store.change(saved => saved.plant_example())
  orchard.example_id
}

pub fn forget(id: Int) { @store.change(saved => saved.forget(id)) }

// Returns none if the tree has been deleted in another tab.
pub fn change<R: Owned>(id: Int, make_change: pure fn(edit Planting) -> R) -> ignorable R? {
  @store.change(saved => saved.change(id, make_change))
}

pub fn record(id: Int, made: Cut) -> Recorded {
  day = today()
  @store.change(saved => saved.record(id, made, day))
}

pub fn report(id: Int, tag: Tag, to: Centimeters?) -> Bool {
  day = today()
  @store.change(saved => saved.report(id, tag, day, to: to))
}

pub fn back_up(id: Int) -> Backup? {
  (fresh, day) = (page.uuid(), today())
  @store.change(saved => saved.back_up(id, fresh, day))
}

pub fn adopt(saved: Backup) -> Int? { @store.change(here => here.adopt(saved)) }

pub fn restore(saved: Backup) -> Int? {
  day = today()
  @store.change(here => here.restore(saved, day))
}

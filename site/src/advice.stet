// Chooses the cuts, one at a time. This is a gardener's judgment, and has no proofs: it only
// proposes, and `Plan.add` decides whether a cut is allowed.
import ./balance
import ./cut { Cut, Reason, least_left }
import ./faults
import ./limit { Limit, is_within, share }
import ./plan { Plan, Refusal }
import ./tag { Tag }
import ./tree { Tree }

// A cut earns points for each fault that it cures. It loses one for each percent of the live wood
// that it takes, and two for each percent that it adds to the lean.
table points(reason: Reason) -> Int {
  :dead or :cankered  => 150
  :broken             => 80
  :rubbing(_)         => 60
  :crowding(_)        => 30
  :inward or :upright => 25
  :own                => 0
}

const points_per_lean = 2

// A stage takes at least this many centimeters.
const least_stage = 20

// The limit is spent in this order. In the `alone` turn, damage that was waiting to fall with
// another cut goes by itself, since there was no room for that cut after all.
type Turn = dead | canker | splits | alone | stages | rubbing | crowding

// A branch that's upright or turns inward crowds the middle.
table turn_of(reason: Reason) -> Turn {
  :dead       => :dead
  :cankered   => :canker
  :broken     => :splits
  :rubbing(_) => :rubbing
  else        => :crowding
}

// Why a fault is left alone for now.
pub type Hold =
  | refused(Refusal)
  // The other branch of the pair is damaged, or is on damaged wood.
  | other_is_ailing
  | outweighed

// The tree as a plan's cuts leave it, and the faults that it still has.
pub type Survey {
  pub readonly plan: Plan,
  pub readonly left: Tree,
  pub readonly open: List<Cut>,
  wood_by_side: List<Int>,
}

pub fn Survey.new(plan: Plan) -> Survey {
  left = plan.remaining()
  Survey { plan, wood_by_side: balance.wood_by_side(left, []), open: faults.find(left), left }
}

// Returns the cuts that have been made, followed by those to make.
pub fn advise(tree: Tree, limit: Limit, made: [Cut] = []) -> Plan {
  claim identical(result.tree, tree) and result.limit == limit and result.made() == made

  var plan = Plan(tree, limit, made: made)
  while Survey(plan).best_cut() is some(next) {
    if not plan.add(next) { panic("a cut that nothing holds back is allowed") }
  }

  plan
}

// The cut from the first turn that has one.
fn Survey.best_cut(self) -> Cut? {
  var waiting = List<Cut>()
  for turn in Turn.all {
    best = match turn {
      :dead | :canker | :splits => @best_for_damage(turn, edit waiting)
      :alone => waiting.first()
      :stages => @first_stage()
      :rubbing | :crowding => @ranked(turn).first_where(fault => @hold(fault) is none)
    }

    if best is not none { return best }
  }

  none
}

// A turn's faults, from the one that's most worth curing. A tie goes to the smaller cut.
fn Survey.ranked(self, turn: Turn) -> List<Cut> {
  due = @open.filter(fault => turn_of(fault.reason) == turn)
  weighed = due.map(fault => ((-@worth(fault), @wood(fault)), fault))
  weighed.sorted_by(it => it.0).map(it => it.1)
}

// `waiting` has the cuts from earlier turns that are to fall with another, and whose room this turn
// may not take. If none of this turn's cuts can go now, those that fit join them.
fn Survey.best_for_damage(self, turn: Turn, edit waiting: List<Cut>) -> Cut? {
  var put_off = List<Cut>()
  for fault in @ranked(turn) {
    if @hold(fault) is not none or not @has_room(fault, beside: waiting) { continue }
    if not @is_about_to_fall(fault) and not @tips_against(fault, waiting) { return fault }
    put_off.push(fault)
  }

  for fault in put_off {
    if @wood(fault) > 0 and @has_room(fault, beside: waiting) { waiting.push(fault) }
  }

  none
}

// Whether a cut that's allowed by itself is still within the limit with some others.
fn Survey.has_room(self, next: Cut, beside: [Cut]) -> Bool {
  if beside.is_empty() { return true }
  wood = cut.live_wood_gone(@plan.tree, @plan.cuts + beside + [next])
  is_within(wood, @plan.tree.live_wood(), @plan.limit)
}

// Whether `next` would leave the tree so uneven that a waiting cut is no longer worth making.
fn Survey.tips_against(self, next: Cut, waiting: [Cut]) -> Bool {
  if waiting.is_empty() { return false }
  after = Survey(Plan(@plan.tree, @plan.limit, made: @plan.cuts + [next]))
  waiting.any(other => after.left.has(other.tag) and after.worth(other) <= 0)
}

// Canker comes first, and then the order of the tags.
fn Survey.first_stage(self) -> Cut? {
  damage = @open.filter(fault => fault.reason is :cankered | :broken)
  for fault in damage.sorted_by(fault => (Int(turn_of(fault.reason)), fault.tag)) {
    if @stage_toward(fault) is some(stage) { return stage }
  }

  none
}

// If the cut to sound wood is too much for any one winter, this is the deepest lesser shortening
// that nothing holds back.
fn Survey.stage_toward(self, full: Cut) -> Cut? {
  length = (try @left.get(full.tag)).length
  var allowed = List<Cut>()
  for step in reverse least_left / 5..=(length - least_stage) / 5 {
    if not cut.leaves_less(full.to, step * 5) { break }
    stage = Cut { ..faults.shortening(@left, full.tag, full.reason, step * 5), is_stage: true }

    // What refuses one stage refuses all the deeper ones.
    if @plan.refusal(stage) is not none { break }
    allowed.push(stage)
  }

  if allowed.is_empty() { return none }
  is_too_large = not is_within(@wood(full), @plan.tree.live_wood(), @plan.limit)
  if not is_too_large and @worth(full) > 0 { return none }
  allowed.last_where(stage => @worth(stage) > 0)
}

// There's no point in cutting a shoot from damaged wood that's about to come off.
fn Survey.is_about_to_fall(self, fault: Cut) -> Bool {
  @open.any(other => {
    other.reason.is_damage()
      and other.tag != fault.tag
      and other.takes(@left, fault.tag)
      and @hold(other) is none
  })
}

// Says why a cut for one of the open faults shouldn't be made next, if there's a reason. The owner
// is told only one, and that's the limit only if no other rule is in the way.
pub fn Survey.hold(self, fault: Cut) -> Hold? {
  refusal = @plan.refusal(fault)
  if refusal is some(rule) and rule is :kept | :second_cut | :crowds_shortened(_) {
    return :refused(rule)
  }

  if fault.reason.other() is some(other) and @is_ailing(other) { return :other_is_ailing }
  match refusal {
    none => if @worth(fault) <= 0 { :outweighed } else { none }
    some(:spared) => :refused(:spared)

    // The plan stops at the limit, without asking whether the branch is spared too.
    some(:over_limit) => :refused(if @plan.is_spared_from(fault) { :spared } else { :over_limit })
    else =>
      panic("an open fault is on standing wood, its rub is real, and its cut is to sound wood")
  }
}

fn Survey.is_ailing(self, tag: Tag) -> Bool {
  @left.branches.any(branch => branch.tag.carries(tag) and branch.health != :sound)
}

fn Survey.wood(self, next: Cut) -> Int { cut.live_wood_falling(@left, [], next) }

fn Survey.worth(self, next: Cut) -> Int {
  cured = @open.filter(fault => @is_cured_by(fault, next)).sum(fault => points(fault.reason))
  wood = @wood(next)
  var lightened = copy @wood_by_side
  lightened[Int(@left.main_branch(next.tag).direction)] -= wood
  added_lean = balance.lean_of(lightened).percent - balance.lean_of(@wood_by_side).percent
  cured - share(wood, @plan.tree.live_wood()) / 10 - added_lean * points_per_lean
}

// A stage is weighed as if it cured the damage. Two shoots that get in each other's way are no
// reason to cut the branch that carries both. Crowding a shortened branch earns nothing, or it
// could tip the scales for a cut that goes by another reason.
fn Survey.is_cured_by(self, fault: Cut, next: Cut) -> Bool {
  match fault.reason {
    :cankered | :broken => next.takes_or_shortens(@left, fault.tag)
    :rubbing(other) =>
      next.takes_or_shortens(@left, fault.tag) and not next.takes_or_shortens(@left, other)
    :crowding(other) => next.takes(@left, fault.tag)
      and not next.takes(@left, other)
      and not fault.reason.crowds_shortened(@plan.cuts)
    else => next.takes(@left, fault.tag)
  }
}

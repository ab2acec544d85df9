// How the page says things.
import locale
import ./advice { Hold }
import ./backup { Flaw }
import ./balance { Lean }
import ./branch { Branch, Centimeters }
import ./cut { Cut, Reason }
import ./explanation { Alternative, Step }
import ./outlook { Chore, Worry }
import ./plan { Plan }
import ./planting { Obstacle }
import ./tag { Tag }

pub fn tags(all: [Tag]) -> Text { locale.list(all.map(tag => tag.label())) }

// Enough to find the branch on the real tree.
pub fn whereabouts(branch: Branch) -> Text {
  start = if branch.tag.parent() is some(parent) {
    "along {parent.label()}"
  } else {
    "up the trunk"
  }

  "{branch.start} cm {start}, pointing {branch.direction.label}"
}

pub fn size(branch: Branch) -> Text { "{branch.thickness} mm thick and {branch.length} cm long" }

pub fn percent(tenths: Int) -> Text { "{tenths / 10}.{tenths % 10}%" }

fn wood(tenths: Int) -> Text {
  if tenths == 0 { "no live wood" } else { "{percent(tenths)} of the live wood" }
}

// What a cut takes, as in "26.8% of the live wood, including B1".
pub fn taken(step: Step) -> Text {
  if step.carried.is_empty() { return wood(step.share) }
  "{wood(step.share)}, including {tags(step.carried)}"
}

pub fn lean(lean: Lean) -> Text {
  if lean.percent == 0 { "0%" } else { "{lean.percent}% {lean.toward.label}" }
}

pub fn change_of_lean(before: Lean, after: Lean) -> Text {
  if lean(before) == lean(after) {
    "stays at {lean(after)}"
  } else {
    "goes from {lean(before)} to {lean(after)}"
  }
}

pub fn poise(lean: Lean) -> Text {
  match lean.percent {
    0..=19 => "What’s left is well balanced."
    20..=39 => "What’s left is a little heavy to the {lean.toward.label}."
    else =>
      "What’s left is heavy to the {lean.toward.label}. Let new shoots grow on the other side."
  }
}

pub fn fault(reason: Reason) -> Text {
  match reason {
    :dead => "is dead"
    :cankered => "has canker"
    :broken => "is split or torn"
    :rubbing(other) => "rubs against {other.label()}"
    :crowding(other) => "crowds {other.label()}"
    :inward => "grows back into the middle"
    :upright => "shoots straight up"
    :own => "was your own cut"
  }
}

pub fn finding(cut: Cut) -> Text { "{cut.tag.label()} {fault(cut.reason)}" }

// A cut, as it's named in a list.
pub fn title(cut: Cut) -> Text {
  to = cut.to else return finding(cut)
  if cut.reason == :own { return "{finding(cut)}: shortened to {to} cm" }
  "{finding(cut)}: shorten to {to} cm{if cut.is_stage { ", as a stage" } else { "" }}"
}

pub fn chore(next: Chore) -> Text {
  if next.takes_the_rest { "{finding(next.cut)}: take off the rest" } else { title(next.cut) }
}

pub fn order(cut: Cut) -> Text {
  if cut.to is some(to) {
    "Shorten {cut.tag.label()} to {to} cm."
  } else {
    "Take off {cut.tag.label()}."
  }
}

// Where to make an advised shortening.
pub fn point(cut: Cut) -> Text? {
  to = try cut.to
  if cut.reason == :own { return none }
  "Leave {to} cm, and cut just beyond {cut.back_to?.label() else "an outward bud"}."
}

// Names the canker that an advised cut takes, unless its reason has done so.
pub fn canker(cut: Cut, cankered: [Tag]) -> Text? {
  unnamed = cankered.filter(tag => tag != cut.tag or cut.reason != :cankered)
  if unnamed.is_empty() or cut.reason == :own { return none }
  "{tags(unnamed)} {if unnamed.size == 1 { "has" } else { "have" }} canker, which comes off with this cut."
}

pub fn stage(branch: Branch, cut: Cut) -> Text? {
  if not cut.is_stage { return none }
  rest = if (try cut.to) > branch.damage_at {
    "Some of the damage stays, for another winter."
  } else {
    "It still takes all the damage, with less sound wood to spare."
  }

  "This is a stage, since the full cut would be too much at once. {rest}"
}

pub table harm(reason: Reason) -> Str {
  :dead        => "Dead wood lets rot in, and will never leaf again."
  :cankered    => "Canker spreads down a branch, and from there to the trunk."
  :broken      => "A ragged wound won’t close, but a clean cut will."
  :rubbing(_)  => "Worn bark lets disease in. Only one of the two has to go."
  :crowding(_) => "They start close together and want the same light. Only one of the two has to go."
  :inward      => "An open middle dries quickly, and lets the sun reach the fruit."
  :upright     => "Upright growth shades the middle, and bears little fruit."
  :own         => "You cut it yourself."
}

// What the owner is told before the last of a plan's cuts is recorded on her word.
pub fn report_summary(plan: Plan) -> Text {
  step = explanation.step(plan, plan.cuts.size - 1)
  total = plan.share_after(plan.cuts.size)
  cutting = if step.cut.to is some(to) { "Shortening it to {to} cm" } else { "Cutting it" }
  var told = "It starts {whereabouts(step.branch)}. {cutting} takes {taken(step)}"
  if step.share > 0 and total > plan.limit * 10 {
    told.add(". That makes {percent(total)} this year, which passes the limit of {plan.limit}%")
  }

  "{told}."
}

pub fn not_standing(tag: Tag, to: Centimeters?) -> Text {
  if to is some(length) {
    return "Nothing of {tag.label()} is standing beyond {length} cm, so nothing was recorded."
  }

  "{tag.label()} is no longer standing, so nothing was recorded."
}

pub table not_saved(obstacle: Obstacle) -> Str {
  :too_short  => "That wasn’t saved, since it’s too short for a side branch."
  :gone       => "That wasn’t saved, since the branch has been cut or erased."
  :beyond_end => "That wasn’t saved, since it starts beyond the end of a shortened branch."
}

pub fn why_not(other: Alternative) -> Text {
  name = other.tag.label()
  match other.refusal {
    some(:kept) => "Cutting {name} instead would take a branch that you’re keeping."
    some(:crowds_shortened(_)) =>
      "{name} isn’t cut to make room for a branch that’s been shortened."
    some(:over_limit) =>
      "Cutting {name} instead would take {wood(other.share)}, and pass the limit."
    else => "Cutting {name} instead would take {wood(other.share)}, and leave a lean of {lean(other.lean)}."
  }
}

pub fn delay(hold: Hold) -> Text {
  match hold {
    :refused(:over_limit) => "The limit goes to other cuts first."
    :refused(:kept) => "You’ve chosen to keep it, or something that grows from it."
    :refused(:spared) => "Another cut makes room for it, so give it a summer."
    :refused(:second_cut) =>
      "It’s being shortened first, and a branch gets only one cut in a winter."
    :refused(:crowds_shortened(other)) => "It waits because {other.label()} is being shortened."
    :refused(:not_there | :not_rubbing | :unsound) => panic("no fault is held for those")
    :other_is_ailing => "The other branch is damaged or on damaged wood, so this one stays for now."
    :outweighed => "For now, the cut would cost more in wood and balance than it would cure."
  }
}

pub fn why_watched(worry: Worry) -> Text {
  if not worry.is_too_large { return delay(worry.hold) }
  if worry.fault.reason is :cankered | :broken {
    "Cutting out the damage would pass a whole year’s limit, and there’s no stage to make yet. Ask your designer about it."
  } else {
    "Taking it off would pass a whole year’s limit. Ask your designer about shortening it in stages."
  }
}

pub fn flaw(flaw: Flaw) -> Text {
  match flaw {
    :unreadable => "That file couldn’t be read. Try choosing it again."
    :empty => "That file is empty."
    :not_a_copy => "That file isn’t a copy of a tree. Choose one that was made by “Save a copy”."
    :incomplete => "That copy is damaged, or part of it is missing."
    :altered => "That copy has something in it that this page can’t use, such as a measurement that’s out of range. It may have been edited."
    :outdated(missed) => {
      named = Set.of(missed.sorted()).keys()
      verb = if named.size == 1 { "was" } else { "were" }
      "That copy doesn’t know that {tags(named)} {verb} cut in an earlier year. Going back to it would bring back wood that has gone, and the advice would be wrong."
    }
  }
}

const thickest_for_secateurs = 15
const thickest_for_loppers = 30

pub fn method(branch: Branch, cut: Cut, cankered: [Tag]) -> Text {
  tool = if branch.thickness <= thickest_for_secateurs {
    "Use secateurs."
  } else if branch.thickness <= thickest_for_loppers {
    "Use loppers or a pruning saw."
  } else if cut.to is not none {
    "Use a pruning saw. Take the weight off the end first, so that it can’t tear the bark."
  } else {
    "Use a pruning saw. Take off most of its length first, so that its weight can’t tear the bark."
  }

  hygiene = if cankered.is_empty() {
    ""
  } else {
    " Disinfect the blade afterward, and don’t compost the wood."
  }

  place = point(cut) else "Cut just outside the swollen collar at its base, and leave no stub."
  "{tool} {place}{hygiene}"
}

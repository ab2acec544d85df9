// The controls for each question about a branch.
import ./branch { Branch, Health, Slope, most_centimeters, most_millimeters }
import ./compass { Direction }
import ./tag { Tag }

// `most` is the length of the branch that this one grows from, if there is one.
pub view Height(branch: Branch, most: Int, on.answer: Branch) {
  <Measure
    label={if branch.tag.is_main() { "Height above the ground" } else { "Distance from its base" }}
    reading="{branch.start} cm"
  >
    <input
      type="range"
      min="5"
      max={most}
      step="5"
      value={branch.start}
      on.input={on.answer(Branch { ..branch, start: value })}
    />
  </Measure>
}

pub view Heading(branch: Branch, on.answer: Branch) {
  <div class="heading">
    <fieldset class="dial" aria-label="Direction">
      <span class="needle" style.rotate="{branch.direction.degrees()}deg"></span>
      for direction in Direction.all {
        <label
          style.left="{50 + direction.eastward * 38 / 1000}%"
          style.top="{50 - direction.northward * 38 / 1000}%"
        >
          <input
            type="radio"
            name="direction"
            aria-label={direction.label}
            checked={branch.direction == direction}
            on.change={on.answer(Branch { ..branch, direction })}
          />
          {direction.short}
        </label>
      }
    </fieldset>
    <fieldset class="choices" aria-label="Slope">
      for slope in Slope.all.reversed() {
        <label>
          <input
            type="radio"
            name="slope"
            checked={branch.slope == slope}
            on.change={on.answer(Branch { ..branch, slope })}
          />
          <svg viewBox="0 0 24 24" aria-hidden="true">
            <path d="M4 2V23"/>
            <path d="M4 17h15" transform="rotate({-slope.degrees} 4 17)"/>
          </svg>
          {slope.label}
        </label>
      }
    </fieldset>
  </div>
}

table likeness(millimeters: Int) -> Str {
  0..=5   => "a matchstick or two"
  6..=10  => "a pencil"
  11..=17 => "a finger"
  18..=23 => "a thumb"
  24..=35 => "a broom handle"
  36..=50 => "a rolling pin"
  else    => "a wrist, or more"
}

// A branch reaches its furthest side branch, and goes on past the start of its damage.
fn least_length(branch: Branch, side: Branch?) -> Int {
  max(side?.start else 5, branch.damage_at + 5)
}

fn length_hint(branch: Branch, side: Branch?) -> Text {
  arm = "An arm is about 70 cm."
  least = least_length(branch, side)
  if least > (side?.start else 5) {
    return "{arm} The length can’t go below {least} cm, since the damage starts at {branch.damage_at} cm."
  }

  furthest = side else return arm
  "{arm} The length can’t go below {furthest.start} cm, where {furthest.tag.label()} starts."
}

// `side` is the side branch that starts furthest along this one, if there is one.
pub view Bulk(branch: Branch, side: Branch?, on.answer: Branch) {
  <Measure
    label="Thickness at its base"
    reading="{branch.thickness} mm"
    hint="About as thick as {likeness(branch.thickness)}."
  >
    <input
      type="range"
      min="3"
      max={most_millimeters}
      value={branch.thickness}
      on.input={on.answer(Branch { ..branch, thickness: value })}
    />
  </Measure>
  <Measure label="Length to its tip" reading="{branch.length} cm" hint={length_hint(branch, side)}>
    <input
      type="range"
      min={least_length(branch, side)}
      max={most_centimeters}
      step="5"
      value={branch.length}
      on.input={on.answer(Branch { ..branch, length: value })}
    />
  </Measure>
}

pub view Measure(label: Str, reading: Str, hint: Str = "", children: view()) {
  <div class="measure">
    <label><span>{label}</span>children()</label>
    <output>{reading}</output>
    if not hint.is_empty() { <small class="muted">{hint}</small> }
  </div>
}

fn with_health(branch: Branch, health: Health) -> Branch {
  Branch { ..branch, health, damage_at: if health.is_local() { branch.damage_at } else { 0 } }
}

pub view Condition(branch: Branch, on.answer: Branch) {
  <fieldset class="choices" aria-label="Health">
    for health in Health.all {
      <label>
        <input
          type="radio"
          name="health"
          aria-label={health.label}
          checked={branch.health == health}
          on.change={on.answer(with_health(branch, health))}
        />
        <span><strong>{health.label}</strong><small class="muted">{health.sign}</small></span>
      </label>
    }
  </fieldset>
  if branch.health.is_local() {
    <Measure
      label="Where the damage starts"
      reading={if branch.damage_at == 0 { "At its base" } else { "{branch.damage_at} cm" }}
      hint="Measure from its base to the nearest damage."
    >
      <input
        type="range"
        min="0"
        max={branch.length - 5}
        step="5"
        value={branch.damage_at}
        on.input={on.answer(Branch { ..branch, damage_at: value })}
      />
    </Measure>
  }
}

pub view Rubbing(neighbors: List<Tag>, rubs: List<Tag>, on.toggle: Tag) {
  <fieldset class="choices tags" aria-label="Branches that it rubs">
    for tag in neighbors key tag.label() {
      <label>
        <input
          type="checkbox"
          aria-label="Rubs {tag.label()}"
          checked={rubs.has(tag)}
          on.change={on.toggle(tag)}
        />
        {tag.label()}
      </label>
    }
  </fieldset>
}

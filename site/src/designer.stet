// The designer sets the yearly limit, here or by giving her clients a link such as ?limit=15.
import browser
import icons { Icon }
import router
import widgets/dialog
import widgets/toasts
import ./garden
import ./limit { Limit }

type Notice = set_to(Limit) | unreadable

// What the page has still to say about the link that opened it.
var notice: Notice? = none

task read_address {
  restart on router.query("limit")

  given = router.query("limit") else return
  match Limit.of(given.to_int() else -1) {
    some(percent) => {
      garden.follow_link(percent)
      @notice = :set_to(percent)
    }
    none => @notice = :unreadable
  }

  // Otherwise a reload would undo any later change.
  router.replace("./")
}

// A toast that has a button goes when its task is stopped, so this one never outlasts its limit.
task give_notice {
  restart on @notice, garden.yearly_limit

  match @notice else return {
    :set_to(percent) if percent == garden.yearly_limit => _ = await toasts.show_with_button(
      "Your designer’s yearly limit is {percent}%.",
      "OK",
      kind: :success,
      duration: 5s,
    )
    :set_to(_) => {}
    :unreadable => _ = await toasts.show_with_button(
      "That link’s limit couldn’t be read, so it stays at {garden.yearly_limit}%.",
      "OK",
      kind: :warning,
      duration: 5s,
    )
  }

  @notice = none
}

table character(percent: Limit) -> Str {
  0       => "Only dead wood will be cut."
  1..=14  => "A light touch, for a tree that’s weak or newly planted."
  15..=25 => "The usual range for a young apple tree."
  else    => "Hard pruning, which tends to bring a thicket of upright shoots."
}

pub view LimitButton() {
  var is_open = false

  <button class="ghost" on.click={@is_open = true}>
    <Icon name={icons.gauge}/>"Limit {garden.yearly_limit}%"
  </button>
  if @is_open { <LimitDialog on.close={@is_open = false}/> }
}

view LimitDialog(on.close) {
  var percent: Limit = garden.yearly_limit

  live link = "{window.origin}{router.url.cut('#').0.cut('?').0}?limit={@percent}"

  fn save() {
    garden.set_limit(@percent)
    on.close()
  }

  action copy_link() {
    skip if running

    is_copied = await Clipboard.write(@link)
    toasts.show(
      if is_copied { "The link is copied." } else { "Select the link, and copy it by hand." }
    )
  }

  <dialog.Dialog aria-label="The designer’s yearly limit" on.close={on.close()}>
    <form class="panel" on.submit={save()}>
      <h2>"The designer’s yearly limit"</h2>
      <p>
        "This is the most live wood that each tree may lose in a year, as a share of all its branches. Dead wood doesn’t count. If your designer set it, ask her before you raise it."
      </p>
      <label>
        <span>"At most " <strong>"{@percent}%"</strong></span>
        <input
          type="range"
          aria-label="Yearly limit"
          min="0"
          max={limit.highest}
          value={edit @percent}
        />
        <small>{character(@percent)}</small>
      </label>
      <label>
        "A link for clients, which sets this limit"
        <span class="input">
          <input readonly aria-label="Link for clients" value={@link}/>
          <button type="button" class="small" on.click={copy_link()}>"Copy"</button>
        </span>
      </label>
      <footer>
        <button type="button" on.click={on.close()}>"Cancel"</button>
        <button class="primary">"Set the limit"</button>
      </footer>
    </form>
  </dialog.Dialog>
}

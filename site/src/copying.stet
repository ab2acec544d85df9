// "Save a copy" and "Open a copy".
import browser
import icons { Icon }
import locale
import router
import uploads
import widgets/dialog
import ./backup { Backup, Flaw }
import ./garden
import ./going_back
import ./interview
import ./planting { Planting }
import ./words

// The copy that this tab last opened.
var opened: Backup? = none

pub view SaveCopy(id: Int) {
  fn save() {
    saved = garden.back_up(id) else return
    Files.download(Files.from_bytes(saved.file_name(), "application/json", saved.written()))
  }

  <button class="ghost save-copy" on.click={save()}>
    <Icon name={icons.download}/>"Save a copy"
  </button>
}

fn open_copy(file: File) {
  saved = backup.read_from(await Files.read_bytes(file) else fail Flaw.unreadable)
  id = await bring_in(saved) else return
  interview.discard(id)
  @opened = saved
  router.push("?tree={id}")
}

// Returns the tree's id, or none if the owner would rather leave it as it is.
fn bring_in(saved: Backup) -> Int? {
  if garden.adopt(saved) is some(id) { return id }
  here = garden.trees.get(try garden.marks.get(saved.mark)) else panic("a mark goes with its tree")
  going_back.check(here, saved, garden.today())
  is_wanted = await dialog.confirm(
    "You already have this tree, as “{here.name}”. Go back to the copy?",
    detail: what_going_back_does(here, saved),
    accept: "Yes, use the copy",
    decline: "No",
    is_destructive: true,
  )

  // If another tab has meanwhile deleted the tree, it's new here again.
  if is_wanted { garden.restore(saved) else garden.adopt(saved) } else { none }
}

fn what_going_back_does(here: Planting, saved: Backup) -> Text {
  var told = "That brings back the name “{saved.planting.name}” and the answers that were saved on {locale.date(saved.saved_on, :long)}. Any half-given answers are dropped."
  if not here.made.is_empty() and not here.is_rested(saved.saved_on) {
    told.add(" This year’s cuts still count, so what’s been cut keeps the answers that it has now.")
  }

  if here.tree.branches.any(branch => branch.is_kept) {
    told.add(" A branch that you’re keeping stays kept.")
  }

  told
}

pub view OpenCopy() {
  var refusal: Flaw? = none

  action open(file: File) {
    restart if running

    @refusal = none
    await open_copy(file) catch flaw {
      @refusal = flaw
      Window.focus("refusal")
    }
  }

  <uploads.FileButton
    accept=".json,application/json"
    multiple={false}
    on.files={for file in value { open(file) }}
  >
    <Icon name={icons.folder_open}/>"Open a copy"
  </uploads.FileButton>
  if @refusal is some(flaw) {
    <p class="alert warning refusal" id="refusal" tabindex="-1" role="alert">
      "{words.flaw(flaw)} Nothing was changed."
    </p>
  }
}

pub view LimitNotice(id: Int) {
  if @opened is some(last)
      and garden.marks.get(last.mark) == id
      and last.limit != garden.yearly_limit {
    <p class="alert warning other-limit" role="status">
      "This copy was saved under a limit of {last.limit}%. The limit here is {garden.yearly_limit}%, and the advice follows that."
    </p>
  }
}

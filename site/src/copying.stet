// "Save a copy" and "Open a copy".
import browser
import icons { Icon }
import router
import uploads
import ./backup { Backup, Flaw }
import ./garden
import ./interview
import ./limit { Limit }
import ./words

// The tree that this tab last opened from a copy, and the limit that the copy was saved under.
data Opened { id: Int, limit: Limit }

var opened: Opened? = none

pub view SaveCopy(id: Int) {
  fn save() {
    saved = garden.back_up(id) else return
    Files.download(Files.from_bytes(saved.file_name(), "application/json", saved.written()))
  }

  <button class="ghost save-copy" on.click={save()}>
    <Icon name={icons.download}/>"Save a copy"
  </button>
}

fn read_copy(file: File) -> Backup {
  backup.read_from(await Files.read_bytes(file) else fail Flaw.unreadable)
}

pub view OpenCopy() {
  var refusal: Flaw? = none

  action open(file: File) {
    restart if running

    @refusal = none
    saved = await read_copy(file) catch flaw {
      @refusal = flaw
      return
    }

    id = garden.adopt(saved) else (garden.marks.get(saved.mark) else return)
    interview.discard(id)
    @opened = Opened { id, limit: saved.limit }
    router.push("?tree={id}")
  }

  <uploads.FileButton
    class="open-copy"
    accept=".json,application/json"
    multiple={false}
    on.files={for file in value { open(file) }}
  >
    <Icon name={icons.folder_open}/>"Open a copy"
  </uploads.FileButton>
  if @refusal is some(flaw) {
    <p class="alert warning refusal" role="alert">"{words.flaw(flaw)} Nothing was changed."</p>
  }
}

pub view LimitNotice(id: Int) {
  if @opened is some(last) and last.id == id and last.limit != garden.yearly_limit {
    <p class="alert warning other-limit" role="status">
      "This copy was saved under a limit of {last.limit}%. The limit here is {garden.yearly_limit}%, and the advice follows that."
    </p>
  }
}

// "Save a copy" and "Open a copy".
import browser
import icons { Icon }
import ./garden

pub view SaveCopy(id: Int) {
  fn save() {
    saved = garden.back_up(id) else return
    Files.download(Files.from_bytes(saved.file_name(), "application/json", saved.written()))
  }

  <button class="ghost save-copy" on.click={save()}>
    <Icon name={icons.download}/>"Save a copy"
  </button>
}

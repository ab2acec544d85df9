import ./example
import ./picture { Picture, Scene, Season }

view Page() {
  <main class="row">
    for season in Season.all {
      <div class="sky" style.width="400px">
        <Picture scene={Scene { tree: example.apple, season }} label="An apple tree"/>
      </div>
    }
  </main>
}

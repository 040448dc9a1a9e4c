// The page's title, and the buttons that open its dialogs.
import icons { Icon }
import ./atlas_dialog { AtlasDialog }

var shows_atlas = false

pub fn open_atlas() { @shows_atlas = true }

pub view Masthead() {
  <header class="masthead">
    <h1>"Color the Reef Again"</h1>
    <button class="ghost" on.click={open_atlas()}><Icon name={icons.map}/>"Reefs"</button>
  </header>
  if @shows_atlas { <AtlasDialog on.close={@shows_atlas = false}/> }
}

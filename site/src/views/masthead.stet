// The page's title, and the buttons that open its dialogs.
import icons { Icon }
import widgets/tooltips { Tooltips }
import ../sound
import ./atlas_dialog { AtlasDialog }
import ./help_dialog { HelpDialog }

var shows_atlas = false
var shows_help = false

pub view Masthead() {
  live sound_label = if sound.is_muted { "Turn sound on" } else { "Turn sound off" }

  <header class="masthead">
    <h1>"Color the Reef Again"</h1>
    <button class="ghost" on.click={@shows_atlas = true}><Icon name={icons.map}/>"Reefs"</button>
    <button
      class="ghost icon"
      aria-label={@sound_label}
      data-tip={@sound_label}
      on.click={sound.toggle()}
    >
      <Icon name={if sound.is_muted { icons.volume_x } else { icons.volume_2 }}/>
    </button>
    <button
      class="ghost icon"
      aria-label="How to play"
      data-tip="How to play"
      on.click={@shows_help = true}
    >
      <Icon name={icons.circle_question_mark}/>
    </button>
  </header>
  <Tooltips/>
  if @shows_help { <HelpDialog on.close={@shows_help = false}/> }
  if @shows_atlas { <AtlasDialog on.close={@shows_atlas = false}/> }
}

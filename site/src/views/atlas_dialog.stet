// Every reef at a glance. One that's restored is shown in the colors that the player gave it.
import icons { Icon }
import ../atlas/atlas
import ../dive { ChartIndex, Dive, logged_way }
import ../opening { DiveLink }
import ../play
import ../rules/reef { Reef }
import ../saved_logbook
import ./outcome { Pearl }
import ./sheet { Sheet }

pub view AtlasDialog(on.close) {
  <Sheet title="Reefs" on.close={on.close()}>
    <div class="overview">
      <p class="tally">{tally()}</p>
      <OpenOcean on.choose={on.close()}/>
    </div>
    for zone, name in atlas.zone_names key zone {
      <h3>{name}</h3>
      <ul class="reefs">
        for index in zone * atlas.zone_size..(zone + 1) * atlas.zone_size {
          <li><ReefLink index={index} on.choose={on.close()}/></li>
        }
      </ul>
    }
  </Sheet>
}

// Generating a reef takes a noticeable moment, so these outlast the dialog, and `today` is only
// assigned when the date has changed.
var today = opening.todays_dive()
live todays_puzzle = @today.chart().puzzle

view OpenOcean(on.choose) {
  live is_done = saved_logbook.value.mentions(@today.id())
    and saved_logbook.value.best_for(@today.id(), @todays_puzzle) is not none

  task read_the_date {
    now = opening.todays_dive()
    if now != @today { @today = now }
  }

  <DiveLink dive={@today} class="button" on.choose={on.choose()}>
    <Icon name={if @is_done { icons.circle_check } else { icons.sun }}/>
    if @is_done { "Today's reef, restored" } else { "Today's reef" }
  </DiveLink>
  <button
    on.click={
      opening.go_to_a_wild_reef()
      on.choose()
    }
  >
    <Icon name={icons.dices}/>"A wild reef"
  </button>
}

type Standing = bleached | restored | pearl

fn standing_of(index: ChartIndex) -> Standing {
  moves = logged_way(saved_logbook.value, index) else return :bleached
  if atlas.charts[index].puzzle.earns_pearl(moves) { :pearl } else { :restored }
}

fn tally() -> Text {
  standings = List.filled_by(atlas.charts.size, index => standing_of(index))
  restored = standings.count(standing => standing != :bleached)
  pearls = standings.count(standing => standing == :pearl)
  "{restored} of {standings.size} restored · {pearls.with_noun("pearl", "pearls")}"
}

view ReefLink(index: ChartIndex, on.choose) {
  live dive = Dive.charted(index)
  live chart = atlas.charts[index]
  live standing = standing_of(index)

  <DiveLink
    dive={@dive}
    class.is-restored={@standing != :bleached}
    aria-current={if @dive == play.dive { "page" }}
    on.choose={on.choose()}
  >
    <Thumbnail
      reef={@chart.puzzle.start.after_all(logged_way(saved_logbook.value, index) else [])}
    />
    <span>{@chart.name}</span>
    match @standing {
      :bleached => {}
      :restored => <span class="sr-only">"restored"</span>
      :pearl => {
        <Pearl/>
        <span class="sr-only">"restored, with a pearl"</span>
      }
    }
  </DiveLink>
}

view Thumbnail(reef: Reef) {
  // Every thumbnail has the same scale, with the reef in its middle.
  <svg
    viewBox="{F64(reef.width()) / 2.0 - 5.0} {F64(reef.height()) / 2.0 - 4.5} 9 8"
    aria-hidden="true"
  >
    for spot in reef.rocks() key spot {
      <circle
        class={if reef.at(spot) is :coral(kind) { kind.name } else { "bare" }}
        cx={spot.column}
        cy={spot.row}
        r="0.43"
      />
    }
  </svg>
}

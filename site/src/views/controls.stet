// The row of tides, the four currents, and the tools that take moves back or give help.
import icons { Icon }
import ../play
import ../rules/grid { Current }
import ../rules/taking_out { Sign }

pub view Arrow(current: Current) {
  match current {
    :left => <Icon name={icons.arrow_left}/>
    :up => <Icon name={icons.arrow_up}/>
    :down => <Icon name={icons.arrow_down}/>
    :right => <Icon name={icons.arrow_right}/>
  }
}

pub view Tides() {
  live puzzle = play.game.puzzle

  <div class="tides">
    // The row takes the focus if the button that had it goes.
    <ol aria-label="Tides" tabindex="-1">
      for tide in 0..@puzzle.tide_limit() {
        <li
          class.spare={tide >= @puzzle.par()}
          class.spent={tide < play.game.moves.size}
          class.going={play.signs.get(tide) == :goes_too}
        >
          if play.game.moves.get(tide) is some(current) {
            <SpentTide tide={tide} current={current}/>
          }
        </li>
      }
    </ol>
    <p>"{play.game.tides_left().with_noun("tide", "tides")} left"</p>
  </div>
}

view SpentTide(tide: Int, current: Current) {
  live sign = play.signs.get(tide)

  <button
    class="plain"
    aria-label="Tide {tide + 1}, {current.name}"
    aria-pressed={@sign == :picked}
    aria-description={description_of(@sign)}
    on.click={play.press_tide(tide)}
  >
    <Arrow current={current}/>
    <span class="sr-only">{current.name}</span>
  </button>
}

fn description_of(sign: Sign?) -> Text? {
  others = play.signs.count(other => other == :goes_too)
  more = others.with_noun("more tide", "more tides")
  match try sign {
    :stays => none
    :picked if others == 0 => "Picked. Press again to take it out."
    :picked => "Picked. Press again to take it out, and {more} with it."
    :goes_too => "Would go with the picked tide."
  }
}

pub view Currents() {
  <div class="currents" role="group" aria-label="Currents">
    for current in Current.all {
      is_crossed = play.crossed.has(current)
      <button
        class={current.name}
        aria-label="Current {current.name}{if is_crossed { ", dead end" } else { "" }}"
        class.crossed={is_crossed}
        class.aimed={play.previewed == current}
        on.click={play.send(current)}
        on.pointermove={if not event.touch { play.aim(:pointer, current) }}
        on.pointerleave={play.aim(:pointer, none)}
      >
        <Arrow current={current}/>
        if is_crossed { <Cross/> }
      </button>
    }
  </div>
}

view Cross() {
  <span class="cross"><Icon name={icons.x}/></span>
}

pub view Tools() {
  live is_untouched = play.game.moves.is_empty()

  <div class="tools">
    <button class="ghost" disabled={@is_untouched} on.click={play.undo()}>
      <Icon name={icons.undo_2}/>"Undo"
    </button>
    <button class="ghost" disabled={@is_untouched} on.click={play.restart()}>
      <Icon name={icons.rotate_ccw}/>"Restart"
    </button>
    <button class="ghost" disabled={play.status == :restored} on.click={play.ask_for_hint()}>
      <Icon name={icons.lightbulb}/>"Hint"
    </button>
    <label>
      <input
        type="checkbox"
        role="switch"
        checked={play.is_lookout_on}
        on.change={play.toggle_lookout()}
      />
      "Lookout"
    </label>
  </div>
}

import widgets/shortcuts
import ../keys
import ../rules/reef { Kind }
import ./goals { CoralIcon }
import ./sheet { Sheet }

pub view HelpDialog(on.close) {
  <Sheet title="How to play" on.close={on.close()}>
    <div class="help">
      <section>
        <h3>"The aim"</h3>
        <p>
          "Cover every rock before the tides run out, and get at least one coral of each kind to "
          "its marked depth. The last tide is a spare. Do without it, and you earn a pearl."
        </p>
        <h3>"Each tide"</h3>
        <ul>
          <li>"You pick a current, and every coral sends out one larva."</li>
          <li>"It drifts over water and corals to the first bare rock in its range."</li>
          <li>"If several reach one rock, the shortest trip wins."</li>
          <li>"A settled rock never changes color, and joins in on the next tide."</li>
        </ul>
        <h3>"How far they drift"</h3>
        <Ranges/>
        <h3>"Flags and crosses"</h3>
        <p>
          "Turn on the Lookout, and it flags each rock or mark that's out of reach in the tides "
          "left. It judges each alone, so a reef with no flag may still be past saving."
        </p>
        <p>
          "A crossed arrow leads to a dead end that you've found, by a lost game, a missed mark, "
          "a flag or a hint, or because every current from there is crossed. You can still send "
          "it. Earning a reef's pearl clears its crosses."
        </p>
      </section>
      <section>
        <h3>"Controls"</h3>
        <p>
          "Click an arrow, or swipe across the reef. To see what a current would do first, point "
          "at its arrow, or hold your swipe."
        </p>
        <shortcuts.Sheet commands={keys.help_lines}/>
        <h3>"Taking out a tide"</h3>
        <p>
          "Press a spent tide to pick it, and again to take it out, even after the game. Later "
          "currents move up, as if you'd never sent it. Any that would then settle nothing are "
          "struck through, and go too. It's free, but Undo doesn't bring it back."
        </p>
      </section>
    </div>
  </Sheet>
}

view Ranges() {
  <ul class="ranges">
    for kind in Kind.all {
      <li class={kind.name}>
        <span>{kind.label}</span>
        <CoralIcon kind={kind}/>
        for _ in 0..kind.range { <i></i> }
        <small>{kind.range.with_noun("space", "spaces")}</small>
      </li>
    }
  </ul>
}

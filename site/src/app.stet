import ./keys
import ./play
import ./sound
import ./speaker { BrowserSpeaker, Speaker }
import ./views/board { Board }
import ./views/controls { Currents, Tides, Tools }
import ./views/goals { Goals }
import ./views/masthead { Masthead }
import ./views/ocean { Ocean }
import ./views/outcome { Advice, Outcome }

with Speaker = BrowserSpeaker {}

// Every tone goes through the one function that knows whether the sound is off.
claim never uses Speaker.play except [sound.ring]

view Page() {
  <main
    class="stage dark"
    on.mount={keys.listen_for_escape()}
    on.keydown={keys.press(event)}
    on.keyup={keys.release(event)}
  >
    <title>"{play.chart.name} · Color the Reef Again"</title>
    <Ocean/>
    <Masthead/>
    <Board/>
    <Panel/>
  </main>
}

view Panel() {
  <div class="panel">
    <hgroup class="title">
      <p class="caption">{play.dive.caption()}</p>
      <h2>{play.chart.name}</h2>
      <p class="note">{play.chart.note}</p>
    </hgroup>
    <Goals/>
    <div class="helm">
      <Tides/>
      if play.is_over {
        <Outcome/>
      } else {
        <Currents/>
        <Advice/>
      }
      <Tools/>
    </div>
  </div>
}

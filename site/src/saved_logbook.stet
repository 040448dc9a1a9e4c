// The player's best ways, as the browser keeps them. They're the same in every tab.
import storage
import ./dive { Dive }
import ./rules/game { Game }
import ./rules/logbook { Logbook }

live saved = storage.slot("logbook", Logbook(), from_text: Logbook.read)
pub live value = @saved.value

pub fn record(dive: Dive, won: Game) {
  // There's no end to the wild reefs, so they'd only fill the logbook.
  if dive is :wild(_) { return }
  @saved.change(it => it.record(dive.id(), won))
}

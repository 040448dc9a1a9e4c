import test_tabs
import ./helpers { open_page, send }
import ./speaker { Speaker }

type FakeSpeaker { tones: Int = 0 }

FakeSpeaker is Speaker {
  fn play(edit self, _frequency: F64, _delay: F64, _loudness: F64) { @tones += 1 }
}

with test_tabs, Speaker = FakeSpeaker {}

test "each larva that settles rings a chime" {
  tab = open_page("/")
  send(tab, "up down")
  expect Speaker.play.calls.size == 2
}

import test_tabs
import ./helpers { open_page, send }
import ./speaker { Speaker }

// A tone counts as ringing until it's hushed, so these tests don't depend on how long one lasts.
type FakeSpeaker { ringing: Int = 0 }

FakeSpeaker is Speaker {
  fn play(edit self, _frequency: F64, _delay: F64, _loudness: F64) { @ringing += 1 }

  fn hush(edit self) { @ringing = 0 }
}

with test_tabs, Speaker = FakeSpeaker {}

test "each larva that settles rings a chime" {
  tab = open_page("/")
  send(tab, "up down")
  expect Speaker.ringing == 2
}

test "turning the sound off cuts a win's chimes short" {
  tab = open_page("/")
  for key in ["down", "left", "right"] { tab.press(key) }
  expect Speaker.ringing > 0
  tab.click("Turn sound off")
  expect Speaker.ringing == 0
}

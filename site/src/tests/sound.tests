// When the chimes ring, on a fake speaker.
import test_tabs
import ../speaker { Speaker }
import ./helpers { moves, open_page, press_each, send, take_out, tides_left, wait_for_still_water }

with test_tabs, Speaker = FakeSpeaker {}

// A tone counts as ringing until it's hushed, so these tests don't depend on how long one lasts.
type FakeSpeaker { ringing: Int = 0 }

FakeSpeaker is Speaker {
  fn play(edit self, _frequency: F64, _delay: F64, _loudness: F64) { @ringing += 1 }

  fn hush(edit self) { @ringing = 0 }
}

test "each larva that settles rings a chime" {
  tab = open_page("/")
  send(tab, "up down")
  expect Speaker.ringing == 2
}

test "opening a saved game rings no chimes" {
  tab = open_page("/?reef=3")
  send(tab, "left down")
  rung = Speaker.ringing
  tab.reload()
  wait_for_still_water()
  expect moves(tab) == "left down" and rung > 0 and Speaker.ringing == rung
}

test "taking out a tide rings nothing, unless what's left is a win" {
  tab = open_page("/?reef=3")
  send(tab, "left left down left")
  rung = Speaker.ringing
  take_out(tab, 1)
  expect Speaker.ringing == rung + 7
  take_out(tab, 3)
  expect moves(tab) == "left down" and Speaker.ringing == rung + 7
}

test "turning the sound off cuts a win's chimes short" {
  tab = open_page("/")
  press_each(tab, "down left right")
  expect Speaker.ringing > 0
  tab.click("Turn sound off")
  expect Speaker.ringing == 0
}

type Step = tide | toggle | toggle_in_another_tab

test "nothing rings while the sound is off, and each tide does while it's on" {
  set_time_limit(120s)
  tab = open_page("/")
  tab.press("down")
  var is_off = false
  for step in [each(Step.all), each(Step.all), :tide] {
    before = Speaker.ringing
    if step != :tide { is_off = not is_off }
    match step {
      :tide => press_each(tab, "z down")
      :toggle => tab.click(if is_off { "Turn sound off" } else { "Turn sound on" })
      :toggle_in_another_tab => tab.store(:local, "is_muted", "{is_off}")
    }

    added = if step == :tide { 2 } else { 0 }
    expect Speaker.ringing == if is_off { 0 } else { before + added }
  }
}

test "the sound stays off after a reload" {
  tab = open_page("/")
  tab.click("Turn sound off")
  tab.reload()
  send(tab, "down")
  expect tab.is_visible("Turn sound on") and tides_left(tab) == "3 tides left"
}

// The later tides that show as about to go with the picked one.
import test_tabs { BrowserTab, css }
import ./helpers { moves, open_page, picked, press_each, spent_tide, standing }

with test_tabs

fn description(tab: BrowserTab, number: Int) -> Text {
  tab.attribute(spent_tide(number), "aria-description") else ""
}

// The numbers of the tides that show as going with the picked one, which a screen reader has to
// hear of too.
fn going(tab: BrowserTab) -> List<Int> {
  spent = List.filled_by(tab.count(css(".tides .spent")), index => index + 1)
  seen = spent.filter(number => tab.count(css(".tides li:nth-child({number}).going")) > 0)
  expect seen
    == spent.filter(number => description(tab, number) == "Would go with the picked tide.")
  seen
}

test "each later tide that would go with the picked one shows that, and just those go" {
  set_time_limit(120s)
  tab = open_page("/?reef=23")
  press_each(tab, "left up right down left right right up 4")
  expect picked(tab) == "Tide 4, down" and going(tab) == [5, 6, 7, 8]
  expect description(tab, 4) == "Picked. Press again to take it out, and 4 more tides with it."
  tab.press("5")
  expect picked(tab) == "Tide 5, left" and going(tab) == []
  expect description(tab, 5) == "Picked. Press again to take it out."
  tab.press("6")
  expect picked(tab) == "Tide 6, right" and going(tab) == [8]
  expect description(tab, 6) == "Picked. Press again to take it out, and 1 more tide with it."
  tab.press("6")
  expect moves(tab) == "left up right down left right" and standing(tab) == "16 of 33, 2 tides left"
  expect picked(tab) == "" and going(tab) == []
}

test "in a won game too, and the signs go when the pick does" {
  tab = open_page("/?reef=4")
  press_each(tab, "up left down up down 2")
  expect picked(tab) == "Tide 2, left" and going(tab) == [4]
  tab.press("escape")
  expect picked(tab) == "" and going(tab) == []
  press_each(tab, "2 2")
  expect moves(tab) == "up down down" and standing(tab) == "5 of 10, 2 tides left"
}

test "on a phone, the signs move nothing and need no more room" {
  set_time_limit(120s)
  (width, height) = each((320, 568), (568, 320))
  tab = open_page("/?reef=23")
  tab.resize(width, height)
  press_each(tab, "left up right down left right right")
  parts = css(".stage, .helm, .tides, .tides li, .tides button")
  unpicked = tab.bounding_boxes(parts)
  tab.press("4")
  expect going(tab) == [5, 6, 7] and tab.bounding_boxes(parts) == unpicked
  expect not tab.overflows_horizontally(css("html"))
}

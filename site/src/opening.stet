// Every way that a reef gets opened. The address says which reef it is, and the rest of the page
// changes that only by `go_to` and `DiveLink`, which work for the reef that's already open too.
import router
import time
import ./dive { Dive, first_unrestored, wild_reef_count }
import ./play
import ./saved_logbook

fn address_of(place: Dive) -> Href { "?reef={place.id()}" }

pub fn todays_dive() -> Dive {
  :daily(time.date(Clock.now() + 1m * Window.utc_offset_minutes()))
}

live named_dive = Dive.parse(router.query("reef") else "")

// Only the address that the page loads at can name no reef, since follow_address rewrites that.
var first_dive = @named_dive else first_unrestored(saved_logbook.value) else todays_dive()
live wanted = @named_dive else @first_dive

// This starts before the page is first drawn, and again whenever the address names another reef.
task follow_address {
  restart on @wanted

  // An address that names no reef means another one once this is restored, so Back would miss it.
  if @named_dive is none { router.replace(address_of(@wanted)) }

  // Back and Forward may stay on one reef, since the history can have it twice.
  loop {
    play.open(@wanted)
    await Window.wait_for(["popstate"])
  }
}

// Back can wake a page that the browser had put aside, whose game may have been played on since.
task reopen_on_waking {
  loop {
    await Window.wait_for(["pagehide"])
    await Window.wait_for(["pageshow"])
    play.open(play.dive)
  }
}

// Going to the reef that's already open leaves follow_address with no change to follow.
fn reopen_if_open(place: Dive) {
  if place == play.dive { play.open(place) }
}

pub fn go_to(place: Dive) {
  reopen_if_open(place)
  router.push(address_of(place))
}

pub fn go_to_a_wild_reef() { go_to(:wild(Random.below(wild_reef_count))) }

// The router follows this link once `on.choose` has closed any dialog. `go_to` would move before
// that, and could leave the page scrolled differently.
pub view DiveLink(dive: Dive, on.choose, children: view(), ...a) {
  fn choose(event: PointerEvent) {
    // With one of these keys held, the browser doesn't follow the link in this tab.
    if not (event.ctrl or event.meta or event.shift or event.alt) { reopen_if_open(dive) }
    on.choose()
  }

  <a href={address_of(dive)} on.click={choose(event)} ...>children()</a>
}

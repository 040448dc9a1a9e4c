# Color the Reef Again

A gentle spreading puzzle, drawn on a canvas. A bleached reef has a few living corals left. Each
tide you pick a current, and every coral seeds the next bare rock downstream. Cover the reef, and
bring each kind to its marked depth, before the tides run out.

There are 24 charted reefs, a daily reef, and wild ones that you can share by their address.

- **To send a current,** click an arrow, press an arrow key, or swipe across the reef.
- **To preview one,** point at its arrow, hold your swipe, or hold Shift with the key.
- **Z** undoes, **R** restarts and **H** gives a hint. Your best ways are kept in the browser.

It's written in Stet, whose pages are experimental. It has only been tried in Chromium.

    stet run --watch    # serves it on port 8080
    stet prove          # proves the claims
    stet test           # runs the tests, which need Node 22.15 or later, and Chromium
    stet release        # writes the site to site/dist

## The rules

From the brief:

1. Every living coral sends a larva to the first bare rock downstream within its kind's range.
2. New corals join in on the next tide.
3. Each coral seeds at most one rock in a tide.
4. A settled rock never changes color.
5. When larvae compete, the one that traveled the shortest distance wins.
6. Every target comes from a real sequence of currents on that reef.

Where the brief is silent:

- There are four currents, and four kinds with ranges of 1 to 4 spaces. Larvae pass over water and
  corals, and one that loses a race is lost.
- A kind has reached its marked depth once any one of its corals lives in that row.
- You get one more tide than the shortest way takes. Doing without it earns a pearl.
- A current that would settle nothing is refused, and costs no tide.
- Undo and hints are free, and every reef is open from the start.
- A reload starts the reef over. Wild reefs aren't logged, and the daily one goes by your own date.

## What's proved

- Rules 1 to 5, for every reef and current. rules/laws.stet words them as the brief does. The
  ranges themselves, and which way each current runs, are only tested.
- Rule 6: a puzzle can't exist without a sequence of currents that restores it. That holds because
  it's checked whenever a puzzle is made, which for the charted reefs is at build time.
- A reef counts as restored just when no rock is bare and each kind has a coral at its marked
  depth. A game never takes more tides than its limit.
- When a hint names a current, the reef can still be restored in time after it. When it says that
  the reef can't be restored from here, no sequence of currents would do it in time.
- A larva that the preview expects to settle does settle, on that rock and in that color.
- Logging a game never loses a reef or lengthens its best way, and a lost game isn't logged.

The proofs are about calls that return. They don't rule out a panic.

## What's only tested

- That the preview leaves out no new coral, and that a hint says the right number of tides to undo.
- That no reef has a shorter way than its pearl asks for. Each charted reef is searched in a test,
  and each generated one as it's made.
- That the generator always finds a puzzle, which is tried on 50 seeds.
- The page: its figures and messages, the colors on the canvas, keys, swipes and interrupted
  gestures, saving, and small windows.

The look of the animation and the sound of the chimes aren't tested, apart from the notes' pitch.

## The code

| In site/src | What it has |
|-|-|
| rules/ | Tides, puzzles, games, the solver, the generator and the logbook, with no vars or views |
| atlas/ | The charted reefs, as sketches |
| picture/ | The drawings, and motion.stet, which trails the game so that it can be animated |
| views/ | The canvas, the panel and the dialogs |
| play.stet | The page's state, and all that a player can do to it |

It uses Stet's look, icons, dialogs, tooltips and shortcuts. It leaves out three parts that might
have fitted. extra/undo keeps old values, where a game is only a list of moves to shorten.
extra/gestures pans and zooms, where a swipe needs only its direction from where it began. Toasts
would cover the reef, so advice has a line of its own under the currents.

# Color the Reef Again

This is a gentle spreading puzzle, played on a web page. A bleached reef has a few living corals
left. Each tide you pick a current, and every coral seeds the next bare rock downstream. You have to
cover the reef, and bring each kind of coral to its marked depth, before the tides run out. There
are 24 charted reefs, a daily reef, and wild ones that you can share by their address.

## Playing a first game

The game is written in Stet, and needs Node 22.15 or later. Start it from this folder:

    stet run

Open http://127.0.0.1:8080/?reef=1, which is First Light. Its brain coral (B) has to get down to 4 m
and its staghorn (S) to 2 m, and every bare rock (o) has to be covered. Press the arrow keys
**down**, **left** and **right**, and the reef grows like this:

           at first       down           left           right
    1 m    . . . o S o    . . . o S o    . . . S S o    . . . S S S
    2 m    . . . o o o    . . . o S o    . . . S S o    . . . S S S
    3 m    o B o . . .    o B o . . .    B B o . . .    B B B . . .
    4 m    o o o . . .    o B o . . .    B B o . . .    B B B . . .

The page then says "Reef restored" and "A pearl, for taking only 3 tides.", and offers the next
reef.

You can also send a current by clicking its arrow, or by swiping across the reef. To preview one,
point at its arrow, hold your swipe, or hold Shift with its key. To take a spent tide out, press it
twice in the row of tides. **Z** undoes, **R** restarts, **H** gives a hint, and **L** works the
lookout, which flags what you can no longer reach.

## The rules

The first six are from the owner's brief, SPEC.md. The rest settle what it leaves open.

1. Every living coral sends a larva to the first bare rock downstream within its kind's range.
2. New corals join in on the next tide.
3. Each coral seeds at most one rock in a tide.
4. A settled rock never changes color.
5. When larvae compete, the one that traveled the shortest distance wins.
6. Every target comes from a real sequence of currents on that reef.

### Playing

- There are four currents, and four kinds with ranges of 1 to 4 spaces. Larvae pass over water and
  corals, and one that loses a race is lost.
- A kind has reached its marked depth once any one of its corals lives in that row. It may live at
  other depths too.
- You get one more tide than the shortest way takes. Doing without it earns a pearl.
- A current that would settle nothing is refused. It costs no tide, and doesn't count as sent.
- If tides and bare rocks remain but all four currents would be refused, the game is lost, and the
  page says "The reef can't spread". If no tide remains either, it says that the tides ran out.
- Undo, hints and taking out a tide are free, and every reef is open from the start.
- The reef is always just what the tides in the row make of the starting reef, and it shows that way
  whenever the browser can draw. After a graphics reset, every picture comes back by itself, even in
  an open dialog.

### Hints and previews

- A hint or a preview goes as soon as the game changes.
- A hint's preview lasts just as long as its words. While you preview another current, that one
  shows, and the hint's comes back when you stop.
- If the pointer, a swipe and Shift preview at once, the latest shows, and each ends only its own.
  Asking for a hint that names a current ends them all.
- During play, the advice is the first of these that applies: a hint or a refusal, a missed mark,
  the first flagged mark among the goals, how many rocks are flagged, and that every current that
  would be accepted is crossed.

### Taking out a tide

- Pressing a spent tide picks it in place of any other, and pressing the picked one takes it out,
  during play or after a win or a loss. An unspent tide does nothing. A press is a click, a tap, the
  tide's number counting from 1, or Enter or Space once Tab has reached it. A held key counts once.
- The later currents move up in order, as if that one had never been sent. Any that would now settle
  nothing leaves the row too. Undo then takes back the last tide in the row, and brings none back.
- Exactly the tides that showed as about to go are removed. The picked one is solid red, each that
  would go with it is hollow with a dotted ring, and all are struck through until the pick goes. A
  screen reader hears it of each, and hears from the picked one how many more would go.
- If what's left restores the reef, that's a win like any other. A win or a loss shows at once.
- Any change to the game drops the pick. So does Escape, wherever the pointer and the focus are and
  even if it hides a tooltip, unless it closes a dialog. A hint, a preview, the lookout and a
  refused current leave the pick, and the pick itself changes nothing else.
- An outcome's button takes the focus as it appears, unless a tide is picked. Then the focus stays
  where it is, even once the pick is dropped.

### The lookout and dead ends

- The lookout is off at first. Its switch is remembered in this browser and, like the sound's, is
  the same in every tab.
- A bare rock is out of reach if no sequence of currents settles it in the tides left, counting the
  spare. A mark is out of reach if none leaves its kind in that row. Each is judged alone, so a
  hopeless game may have nothing out of reach.
- While the lookout is on and the game isn't over, it flags exactly what's out of reach, apart from
  a mark that already shows as missed.
- A position is the reef as it stands and the tides left, whatever order of currents led there.
- You find that a position is a dead end when your game stands there, however briefly, and is lost,
  has a missed mark or has something flagged. A game stands where it opens too, but after a tide is
  taken out, it stands only where it ends up. A hint that says to undo finds every position that it
  would take back. A position is also found once it accepts at least one current, and all that it
  accepts lead to found dead ends.
- An arrow is crossed just when its current would be accepted and leads to a found dead end, with
  the lookout on or off. A crossed current can never lead to a win in time, whatever was saved.
- Flags and crosses are only advice, so play goes on, and a crossed arrow can be previewed and sent.

### Opening a reef

- An address that names a reef gives the same one for good. It names only the reef, so a shared link
  gives no moves away. The daily reef goes by your own date.
- An address that names no reef opens your first unrestored one, or else today's. It's then
  rewritten to name that reef, so that Back and a reload return to it.
- However a reef is opened, it opens with the game and the dead ends that this browser has saved for
  it, with no hint, notice, preview, pick or chime. That goes for choosing the reef that's already
  open too, today's included, but closing Reefs without choosing opens nothing.
- The saved currents count towards the tide limit and the pearl, and Undo takes them back one by
  one.

### What's saved

- A game is saved after each change, and a lost one opens with its outcome. A won game isn't kept,
  so it opens afresh, but what Undo or taking out a tide leaves of it is. Restart and Try again
  forget the game.
- Found dead ends outlast Undo, Restart, Try again, reloads and a win on the spare tide. Winning
  with a pearl forgets that reef's, and they're only saved again if they're found again, apart from
  the one case in the next rule.
- Each charted and daily reef keeps its own game and dead ends. Of the wild reefs, only the one
  where a current was last sent does. Another that's still open in a tab goes on showing its own. If
  a current is sent there, it takes the place back and saves them again, even the dead ends that a
  pearl has forgotten meanwhile.
- One tab never changes the game that another is showing, or loses the game of another charted or
  daily reef. Where two play one reef, the latest change to the game is kept, and both add to its
  dead ends. Saving a dead end never changes a saved game.
- The logbook keeps your shortest way for each charted and daily reef, and the latest one if there's
  a tie, so nothing makes a record worse. Wild reefs aren't logged, and a saved game never marks a
  reef as restored.
- What's saved wrongly counts for nothing, and costs nothing else that's saved. That goes for any
  game, dead end or logbook entry that can't be read, and for a dead end from which the reef could
  be restored in time. A saved game opens afresh unless the reef would accept each of its currents
  in turn from the start, and they don't restore it.
- Text that isn't a logbook at all is treated as an empty one, with no notice, and the next win
  moves it to the browser's key "logbook.unread".
- With no room to save a game or a dead end, play goes on with no notice. They last while the reef
  stays open, and it next opens as it was last saved.

## What's proved

Apart from the last, these are about the rules and not about how the page uses them, so read them
with the next section.

- **Tides and puzzles.** Rules 1 to 5 hold for every reef and current, and rules/laws.stet has them
  by number. Rule 6 is checked whenever a puzzle is made, and a generated one is also searched for a
  shorter way. No puzzle gets round those checks, and its currents can be played to a pearl.
- **Games.** Each move is one tide on the reef as it stood. A game has one spare tide, which costs
  the pearl. Undo takes back one tide, and Restart all. A reef is restored just when no rock is bare
  and every mark is reached, and a mark is missed just when its row has neither that kind nor a bare
  rock. A game is stuck just when tides and bare rocks remain but no current would settle one.
- **Taking out a tide.** Only a press of the picked tide takes one out. That leaves the game of a
  player who never sent it, with just the tides whose signs said that they'd stay.
- **Hints.** Any unrestored reef has one. It names and previews an accepted current that begins a
  shortest way to finish in time, or if there's none, it names the fewest tides to undo.
- **Advice and previews.** A hint or a refusal's notice is true for as long as it's kept, and a
  preview foretells just the corals that the tide would add. Every change to the game clears both,
  and the pick. A hint, a preview and a refusal leave the pick.
- **Flags and crosses.** Flags, found dead ends and crosses are exactly those that the rules above
  give. A game that can still be won has no flag, and no crossed current can lead to a win in time,
  whatever was saved.
- **The logbook.** A win is logged as it was played, unless there's a shorter one. No lost game is
  logged, and no other reef's way changes. A logged way counts just if it restores its reef in time.
- **Saving.** Whatever is saved, the game that opens could have been played on that reef. The text
  that's made for a game reads back as that game on its own reef, unless it was won, and as a fresh
  one on any other. Saving a game touches only its own key, which none but the wild reefs share.
  Saving or forgetting dead ends touches no game, nor the logbook, and reading either writes
  nothing.
- **Addresses.** An id names one reef alone. The next reef is the next charted one, and the reef to
  pick up at is the first that isn't logged.
- **Sound.** The page asks for no tone while the sound is off, by Stet's experimental model of a
  page.

Playing a current, working out a preview and finding a hint always finish, and can't panic unless
the stack runs out. Reading an id or a saved dead end can't panic, and the lookout's search always
finishes. The other proofs don't rule out a hang or a panic.

## What's only tested

- **The page.** Tests cover each button, key and gesture, the focus, which reef opens, and that
  Escape and opening a reef drop the pick. They read back the words, signs, colors and chimes, and
  try small windows and a graphics reset.
- **What's saved when.** They check that the page looks for dead ends after every change, and keeps
  each game, dead end and win under the right reef. That includes the wild reefs' rules, what a
  pearl forgets, unreadable logbook entries, several tabs and full storage.
- **Details of the rules.** These are the kinds' ranges, each current's direction, that a refusal
  gets its notice, the larvae that don't settle, the flags' number and order, and that flags and
  crosses change nothing else.
- **The reefs.** Every kind on a reef has a mark, and no charted reef has a shorter way than its
  pearl asks for. The generator is tried on 50 seeds, and dive.tests pins 68 addresses to reefs.

No test judges the animation or hears the real speaker. Waking the page from the browser's cache was
only tried by hand, and so was speed. With thousands of dead ends saved, The Cathedral opens in
about 0.25 s on a desktop, and a move takes up to 60 ms, or 140 ms if it earns the pearl.

## Known limits

- Stet's pages are experimental, and this one has only been tried in Chromium, with no real phone or
  screen reader.
- With no room to save, a win isn't kept, and the page says that it couldn't save.
- On a narrow phone, a tap on the first unspent tide can press the spent one beside it. A pinch on
  the reef counts as a swipe, and sends a current.
- A second Enter on Next reef can land on the next reef's Try again, and forget its lost game.
- Z, R, H and L do nothing with a Russian keyboard layout, though Ctrl+Z works.
- With the browser's font at 24 px, The Cathedral needs scrolling in a low window, which the arrow
  keys can't do, and Reefs scrolls sideways on a phone.

## The code and its tests

| In site/src | What it has |
|-|-|
| rules/ | The rules and their claims, with no vars or views |
| atlas/, dive.stet | The charted reefs as sketches, and the ids of all three kinds of reef |
| opening.stet | The address and the history, and every way that a reef gets opened |
| play.stet | The page's state, all that a player can do to it, and what follows each change |
| saving.stet | The rule on which wild reef may save its game and dead ends |
| saved_games.stet | Games under way, kept under "game/" and the reef's id, or "game/wild" |
| saved_dead_ends.stet | Dead ends, each kept as a key: "dead-end/", the reef's id, "/" and the position |
| saved_logbook.stet | The best ways, kept under "logbook" |
| views/, keys.stet | The canvas, the panel, the dialogs and the keys, whose styles are in site/styles |
| picture/, sound.stet | The drawings, their motion and the chimes |
| tests/ | The page's tests, with a file for each topic. Other tests lie beside their modules |

These commands check the game and build it. The tests need `chromium` on the PATH, or CHROME_PATH.

    stet prove                           # proves the claims
    stet test --scripts                  # runs every test, which takes some minutes
    stet test site/src/tests/help.tests  # runs one file's tests
    stet release                         # writes the site to site/dist

The one script, test/graphics_reset.mjs, resets Chromium's emulated GPU under a game, and compares
the window with the same game played with no reset. It takes about a minute, and runs alone like
this:

    stet build
    SITE=site/tmp/site test/graphics_reset.mjs

The page uses Stet's look, icons, dialogs, tooltips and shortcuts. It leaves out three parts that
might have fitted. extra/undo keeps old values, where a game is only a list of moves to shorten.
extra/gestures pans and zooms, where a swipe needs only its direction from where it began. Toasts
would cover the reef, so advice has a line of its own under the currents.

# Color the Reef Again

A gentle spreading puzzle, drawn on a canvas. A bleached reef has a few living corals left. Each
tide you pick a current, and every coral seeds the next bare rock downstream. Cover the reef, and
bring each kind to its marked depth, before the tides run out.

There are 24 charted reefs, a daily reef, and wild ones that you can share by their address.

- **To send a current,** click an arrow, press an arrow key, or swipe across the reef.
- **To preview one,** point at its arrow, hold your swipe, or hold Shift with the key.
- **To take a spent tide out,** press it twice in the row of tides, or press its number twice.
- **Z** undoes, **R** restarts, **H** gives a hint and **L** works the lookout. Your best ways are
  kept in the browser, and so are your games under way and the dead ends that you've found.

It's written in Stet, whose pages are experimental. It has only been tried in Chromium.

    stet run --watch       # serves it on port 8080
    stet prove             # proves the claims
    stet test --scripts    # runs the tests, which need Node 22.15 or later, and Chromium
    stet release           # writes the site to site/dist

## The rules

The first six are from the owner's brief, SPEC.md. The rest settle what it leaves open.

1. Every living coral sends a larva to the first bare rock downstream within its kind's range.
2. New corals join in on the next tide.
3. Each coral seeds at most one rock in a tide.
4. A settled rock never changes color.
5. When larvae compete, the one that traveled the shortest distance wins.
6. Every target comes from a real sequence of currents on that reef.

### Playing

- There are four currents, and four kinds with ranges of 1 to 4 spaces. Larvae pass over water and
  corals, and one that loses a race is lost.
- A kind has reached its marked depth once any one of its corals lives in that row. It may live at
  other depths too.
- You get one more tide than the shortest way takes. Doing without it earns a pearl.
- A current that would settle nothing is refused. It costs no tide, and doesn't count as sent.
- If tides and bare rocks remain but all four currents would be refused, the game is lost, and the
  page says "The reef can't spread". If no tide remains either, it says that the tides ran out.
- Undo, hints and taking out a tide are free, and every reef is open from the start.
- The reef is always just what the tides in the row make of the starting reef, and it shows that way
  whenever the browser can draw. After a graphics reset, every picture comes back by itself, even in
  an open dialog.

### Hints and previews

- A hint or a preview goes as soon as the game changes.
- A hint's preview lasts just as long as its words. While you preview another current, that one
  shows, and the hint's comes back when you stop.
- If the pointer, a swipe and Shift preview at once, the latest shows, and each ends only its own.
  Asking for a hint that names a current ends them all.
- During play, the advice is the first of these that applies: a hint or a refusal, a missed mark,
  the first flagged mark among the goals, how many rocks are flagged, and that every current that
  would be accepted is crossed.

### Taking out a tide

- Pressing a spent tide picks it, and pressing the picked one takes it out, during play or after a
  win or a loss. An unspent tide does nothing. A press is a click, a tap, the tide's number counting
  from 1, or Enter or Space once Tab has reached it. A held key counts once.
- The later currents move up in order, as if that one had never been sent. Any that would now settle
  nothing leaves the row too. Undo then takes back the last tide in the row, and brings none back.
- Exactly the tides that showed as about to go are removed. The picked one is solid red, each that
  would go with it is hollow with a dotted ring, and all are struck through until the pick goes. A
  screen reader hears it of each, and hears from the picked one how many more would go.
- If what's left restores the reef, that's a win like any other. A win or a loss shows at once.
- Any change to the game drops the pick. So does Escape, wherever the pointer and the focus are and
  even if it hides a tooltip, unless it closes a dialog. A hint, a preview, the lookout and a
  refused current leave the pick, and the pick itself changes nothing else.
- An outcome's button takes the focus as it appears, unless a tide is picked. Then the focus stays
  where it is, even once the pick is dropped.

### The lookout and dead ends

- The lookout is off at first. Its switch is remembered in this browser and, like the sound's, is
  the same in every tab.
- A bare rock is out of reach if no sequence of currents settles it in the tides left, counting the
  spare. A mark is out of reach if none leaves its kind in that row. Each is judged alone, so a
  hopeless game may have nothing out of reach.
- While the lookout is on and the game isn't over, it flags exactly what's out of reach, apart from
  a mark that already shows as missed.
- A position is the reef as it stands and the tides left, whatever order of currents led there.
- You find that a position is a dead end when your game stands there, however briefly, and is lost,
  has a missed mark or has something flagged. A game stands where it opens too, but after a tide is
  taken out, it stands only where it ends up. A hint that says to undo finds every position that it
  would take back. A position is also found once it accepts at least one current, and all that it
  accepts lead to found dead ends.
- An arrow is crossed just when its current would be accepted and leads to a found dead end, with
  the lookout on or off. It can never lead to a win in time, whatever was saved.
- Flags and crosses are only advice, so a crossed arrow can still be previewed and sent.

### Opening a reef

- An address that names a reef gives the same one for good. It names only the reef, so a shared link
  gives no moves away. The daily reef goes by your own date.
- An address that names no reef opens your first unrestored one, or else today's. It's then
  rewritten to name that reef, so that Back and a reload return to it.
- However a reef is opened, it opens with the game and the dead ends that this browser has saved for
  it, with no hint, notice, preview, pick or chime. That goes for choosing the reef that's already
  open too, today's included, but closing Reefs without choosing opens nothing.
- The saved currents count towards the tide limit and the pearl, and Undo takes them back one by
  one.

### What's saved

- A game is saved after each change, and a lost one opens with its outcome. A won game isn't kept,
  so it opens afresh, but what Undo or taking out a tide leaves of it is. Restart and Try again
  forget the game.
- Found dead ends outlast Undo, Restart, Try again, reloads and a win on the spare tide. Winning
  with a pearl forgets that reef's, and they're only saved again if they're found again, apart from
  the one case in the next rule.
- Each charted and daily reef keeps its own game and dead ends. Of the wild reefs, only the one
  where a current was last sent does. Another that's still open in a tab goes on showing its own. If
  a current is sent there, it takes the place back and saves them again, even the dead ends that a
  pearl has forgotten meanwhile.
- One tab never changes the game that another is showing, or loses the game of another charted or
  daily reef. Where two play one reef, the latest change to the game is kept, and both add to its
  dead ends. Saving a dead end never changes a saved game.
- The logbook keeps your shortest way for each charted and daily reef, and the latest one if there's
  a tie, so nothing makes a record worse. Wild reefs aren't logged, and a saved game never marks a
  reef as restored.
- What's saved wrongly counts for nothing, and costs nothing else that's saved. That goes for any
  game, dead end or logbook entry that can't be read, and for a dead end from which the reef could
  be restored in time. A saved game opens afresh unless the reef would accept each of its currents
  in turn from the start, and they don't restore it.
- Text that isn't a logbook at all is treated as an empty one, with no notice, and the next win
  moves it to the browser's key "logbook.unread".
- With no room to save a game or a dead end, play goes on with no notice. They last while the reef
  stays open, and it next opens as it was last saved.

## What's proved

The proofs are about the rules, and not about the page that uses them. So for all that follows,
these are only tested:

- what each button, key and gesture does, and where the focus is;
- all that's drawn or worded, and that it follows the game;
- that the page saves each game, dead end and win under the right reef, and reads it back when that
  reef is opened.

REVIEWS.md has the bugs that have been found there.

- **Tides.** Rules 1 to 5 hold for every reef and current. rules/laws.stet words them as the brief
  does. The ranges themselves, and which way each current runs, are only tested.
- **Games.** A game starts on its puzzle's reef, and each move is one tide on the reef as it stood.
  It takes at most one more tide than the puzzle's solution, and using that one costs the pearl.
  Undo takes back the last tide, and Restart takes back all.
- **Winning and losing.** A reef is restored just when no rock is bare and each of its marks is
  reached. A mark is missed just when its row has neither that kind nor a bare rock. A game is stuck
  just when tides and bare rocks remain but no current would settle one. That every kind on a reef
  has a mark is only tested.
- **Taking out a tide.** The earlier tides stay. The later ones follow in order, apart from any that
  would now settle nothing. The reef is what all the other currents make of the starting reef. You
  have at least one more tide left than before, so any win that's left is a pearl.
- **Picks.** A press takes a tide out just when that one is picked. Any other press picks its tide
  if it's spent, and changes nothing else. Sending a current, Undo, Restart and taking out a tide
  each drop the pick. A hint, a preview and a refused current leave it. That Escape or opening a
  reef drops it is only tested.
- **What's about to go.** Taking out a tide leaves just the currents whose signs said that they'd
  stay. Only the picked tide has the sign of a pick, and with no pick, every sign says that its tide
  stays. That the row draws and words each sign is only tested.
- **Solutions.** A game accepts each current of its puzzle's solution, and they end in a pearl. That
  rests on the check of rule 6, below.
- **Hints.** There's one for any reef that isn't restored yet. If it names a current, the game
  accepts that current, and it begins a shortest way to finish in time. If it says to undo, the reef
  can't be restored in time from here, and it names the fewest tides to undo so that it can. Asking
  for a hint previews the current that it names, which then shows whenever you preview no other.
- **Advice.** A hint, or a notice that a current settles nothing, is true of the reef for as long as
  it's kept. Sending a current, taking out a tide, Undo and Restart each clear it and the preview.
  That a refused current gets its notice is only tested.
- **Previews.** The larvae that a preview expects to settle are just the corals that the tide would
  add, by rock and by color. The larvae that don't settle are only tested.
- **The lookout.** While it's on and the game isn't over, it flags just what no sequence of currents
  can reach in the tides left, apart from a mark that's already missed. Otherwise it flags nothing.
  Nothing is ever flagged in a game that can still be won. The number of flags and their order are
  only tested.
- **Dead ends.** A crossed current is one that the game accepts, and it can't lead to a win in time,
  whatever was saved. A lost game, a missed mark, a flag and a hint to undo each find the dead ends
  that the rules name, and play finds no others directly. An arrow is crossed just when it leads to
  a found dead end, counting a position whose currents all lead to one. That the page looks for dead
  ends after every change, and what a pearl forgets, are only tested.
- **Saved dead ends.** Saving or forgetting them never touches a saved game or the logbook, and
  reading them changes nothing that's saved. Which wild reef keeps them is only tested.
- **The logbook.** A win is logged just as it was played, unless there's a shorter one. No other
  reef's way changes, and a lost game isn't logged. So no game makes a record worse, whatever was
  taken out of it. A logged way counts just if it restores its reef in time, and a real win replaces
  any other. That wild reefs are left out is only tested, and with no room to save, a win isn't
  kept.
- **Saved games.** Whatever is saved, the game that opens is one that could have been played on that
  reef. Saved currents count just if they fit the tide limit, each settles a rock, and they don't
  restore the reef. The text that's made for a game reads back as that game on its own reef, unless
  it was won, and as a fresh game on any other. Saving a game touches neither the logbook nor
  another reef's game, except that the wild reefs share one place. Reading a game changes nothing
  that's saved. Which wild reef keeps its game is only tested.
- **Addresses.** The id in a reef's address names that reef alone. The next reef is the next charted
  one, and the reef to pick up at is the first that isn't logged. That the page goes there is only
  tested.
- **Sound.** The page asks the speaker for no tone while the sound is off. This one is about the
  page, and rests on Stet's experimental model of one. That turning the sound off hushes the chimes
  under way is only tested.

The rules that play a current, work out a preview and find a hint always finish, and can't panic
unless the stack runs out. Reading a reef's id or a saved dead end can't panic either, and the
lookout's search always finishes. The other proofs don't rule out a hang or a panic.

## What's checked as it runs

- Rule 6. A puzzle is refused unless its own currents restore it, and each of them settles a rock.
  It's proved that no puzzle gets round that check. The charted reefs are checked at build time.
- A generated reef is searched as it's made, and dropped if it has a shorter way than its pearl asks
  for. It's proved that none gets round that check.

## What's only tested

- That no charted reef has a shorter way than its pearl asks for. The test searches all 24 in full.
- That the generator always finds a puzzle, which is tried on 50 seeds.
- That an address keeps its reef, and that wild and daily reefs differ from each other. dive.tests
  pins the 24 charted reefs, 35 wild ones and 9 daily ones. One wild and one daily reef are also
  played in the browser. They use only the calls of `random` that Stet promises to keep the same.
- That one bad entry costs the logbook no other. It's tried with generated names and JSON.
- That flags and crosses change nothing else. The game, its hints and its pearl are worked out by
  code that's given neither, and a test plays to a pearl with both.
- The flags and the crosses are also compared with slow, plain tellings of their rules, in generated
  games.
- The page: its figures and messages, the colors on the canvas, keys, swipes and interrupted
  gestures, Back and reloads, what's saved, several tabs, full storage, and small windows.
- That the pictures come back. test/graphics_reset.mjs ends the process of Chromium's emulated GPU,
  and compares the window with the same game played with no reset.

The look of the animation isn't tested. The chimes are tested on a fake speaker, so no test hears
what speaker.stet really plays. The tests' tabs have no back/forward cache, so a page that Back
wakes from it was only tried by hand. Speed was only measured by hand, in Chromium on a desktop.
With thousands of dead ends saved, The Cathedral opens in about 0.25 s and a move takes at most
about 60 ms, or 140 ms for the one that earns its pearl.

## The code

| In site/src | What it has |
|-|-|
| rules/ | Tides, puzzles, games, hints, previews, flags, dead ends, the generator and the logbook, with no vars or views |
| atlas/ | The charted reefs, as sketches |
| picture/ | The drawings, and motion.stet, which trails the game so that it can be animated |
| views/ | The canvas, the panel and the dialogs |
| play.stet | The page's state, and all that a player can do to it |
| saved_games.stet | Games under way, which the browser keeps under "game/" and the reef's id, or "game/wild" |
| saved_dead_ends.stet | Found dead ends, each kept as a key: "dead-end/", the reef's id, "/" and the position |

It uses Stet's look, icons, dialogs, tooltips and shortcuts. It leaves out three parts that might
have fitted. extra/undo keeps old values, where a game is only a list of moves to shorten.
extra/gestures pans and zooms, where a swipe needs only its direction from where it began. Toasts
would cover the reef, so advice has a line of its own under the currents.

# Reviews

All four bugs below have since been fixed. Of the cases for the owner, a pick now shows each tide
that would go, and README.md's rules on a wild reef's dead ends agree. The rest stay as they are.

## 2027-01-09, at d630373

Three bugs, all in the page and none in the rules of play. Each was seen in the built site, in
Chromium, starting with nothing saved.

### Bugs

1. **The second press of a picked tide can erase the whole game.** On reef 4, send up, down, down,
   left by the arrow keys, and Tab to "Tide 1, up". Send up, which is the last tide, and press Enter
   while its larvae are still drifting (1.2 s). The tide is picked. Once "The tides ran out" shows,
   press Enter again.
   - Right: the tide goes, and the row is down, down, left, up. README.md says that pressing a picked
     tide again takes it out, by Enter or Space too, and that this works after a loss.
   - Seen: the tide still shows as picked, but the focus has moved to Try again by itself. The press
     empties the row and forgets the saved game, and neither Undo nor a reload brings it back.
   - A win goes the same way. With up, left, up, down, down and Space, the second press opens reef 5
     where it should earn the pearl, and Back finds reef 4 afresh.
2. **Escape doesn't always drop the pick, so the next single press takes the tide out.** On reef 4,
   send up, left. Click the sound button and leave the mouse there. Press 1, then Escape, then 1.
   - Right: Escape drops the pick, so the last press only picks, and the row is still up, left. The
     ticket says so, and README.md excepts only an Escape that closes a dialog.
   - Seen: the button's tooltip appears at the first 1, and Escape only hides it. The tide stays
     picked, so one more 1 takes it out for good.
   - It also happens if, after picking, the pointer rests on How to play or Shift+Tab reaches it.
3. **Choosing the reef that's already open doesn't open its saved game or dead ends.** Open reef 4
   in two tabs. In the second, send up, down, down, left, up, and Undo, which leaves four tides spent
   and up crossed. In the first, choose Reefs and then Little Arch.
   - Right: the first tab shows up, down, down, left, with up crossed. README.md says "However a reef
     is opened, it opens where you left it in this browser", and that each tab sees the other's dead
     ends on next opening the reef. For dropping a pick, it counts this very step as opening one.
   - Seen: an empty row and "5 tides left". A current sent there replaces the saved game. Playing the
     same four currents shows no cross until a reload.

### For the owner to decide

- **One pick can remove several tides, and only one shows as about to go.** On reef 23, send left,
  up, right, down, left, right, right, up, and take out the fourth. Five tides go with no word, and
  Undo brings none back. More than one goes in 7% of all the ways to take a tide out of a charted
  game. README.md and How to play allow it, but the ticket says that the later currents move up.
- **A finger on the first unspent tide can press the spent one beside it.** On reef 24 in a window
  320 px wide, send right, up, left, and tap the middle of the fourth tide with a 28 px fingertip.
  The third is picked. A 12 px one does it from 4 px off center, and a second such tap takes the tide
  out. The ticket says that an unspent tide does nothing. This was emulated touch, in which the
  browser moves a tap to the nearest button, so try it on a real phone.
- **Two of README.md's rules disagree about a wild reef's dead ends.** On wild-44, press L, send
  down, left, and undo both. In a second tab, earn its pearl by up, left, right, up, down, and then
  send a current on wild-45. Send down in the first tab. The dead end after down, left is saved
  again, as "saves them again if a current is sent there" allows and "What a pearl forgot is only
  saved again if it's found again" forbids. The cross is still a true one.
- **With no room to save, a win isn't kept.** The page awards the pearl and says "Your changes
  couldn't be saved on this device", which seems fair.

### Tried, and found right

- 6,600 random steps on all 24 charted reefs, three wild ones and three daily ones, against a model
  written from the rules. They had 297 tides taken out and 129 wins, with hints, Undo, Restart, the
  lookout and reloads. The row, reef, pick, flags, crosses, hints, saved game, saved dead ends and
  logbook agreed at every step.
- The next 365 daily reefs and 300 wild ones. Each is different, its pearl asks for just its shortest
  way, and it opens within half a second.
- Odd addresses, years 0 and 9999, and leap days. Held keys, the number pad, digits that need Shift,
  Caps Lock, and double clicks on Try again and Next reef. A page woken by Back, storage that's
  really full, forced colors and small phones.

No real phone, screen reader or other browser was tried, and nobody listened to the chimes.

## 2027-01-09, second review, at 6b8a0ca

This one looked where the first didn't, mostly at the canvas and at what a browser can do to the
page. It found one more bug, in the built site in Chromium. The program hasn't changed since the
first review, so its three are still open.

### Bugs

1. **After the browser's graphics are reset, the rocks and corals are invisible.** Use a Chromium
   that draws canvases on the GPU. On reef 4, with nothing saved, send up, left. Then end the GPU
   process, as a driver's reset or a phone that's short of memory can. I used DevTools'
   `Browser.crashGpuProcess`, with `--enable-gpu --ignore-gpu-blocklist --enable-gpu-rasterization
   --use-gl=angle --use-angle=swiftshader --enable-unsafe-swiftshader`.
   - Right: once the browser has restored the canvas, it shows the five corals and five bare rocks
     again. The ticket says that the reef is always just what the tides in the row make of it.
   - Seen: the sea, the fish and the marks' lines come back, but no rock or coral does, and the
     badges and the goals' icons are empty. It's the same 30 s later, and the page says nothing.
   - Play goes on, on a false picture. Sending down shows two corals and no bare rock, beside
     "7 of 10". Restart shows an empty sea, and so does opening reef 3.
   - Resizing the window brought back the reef, but not the goals' icons. A reload mends both, and
     nothing saved is lost.

### For the owner to decide

- **A pinch on the reef spends a tide.** On reef 4, in an emulated phone 390 px wide, put two fingers
  on the reef and spread them sideways. Nothing zooms, and a current is sent the way that the first
  finger went. A test has the second finger ignored on purpose, and Undo takes the tide back.
- **Two presses of Enter on Next reef can forget the next reef's lost game.** On reef 4, send up,
  down, down, left, up. Win reef 3 by left, down, left, and press Enter twice. The second press lands
  on reef 4's Try again, so that game can't be undone or have a tide taken out any more. A double
  click or tap in the same place is safe.
- **Z, R, H and L do nothing with a Russian keyboard layout,** whose key events I emulated. Ctrl+Z
  works there.
- **With the browser's font at 24 px, parts don't fit.** At 1366 by 650, The Cathedral's last two rows
  and most of its arrows need scrolling, which the arrow keys can't do. On a phone 390 px wide, Reefs
  scrolls sideways.

### Tried, and found right

- The canvas's pixels against its words for a screen reader, on 2,504 rocks, after 100 bursts of
  quick currents, Undo, Restart, tides taken out, changes of reef and resizing.
- The generator, built natively, on every daily reef of the next ten years and 20,000 wild ones. None
  panics, hangs or repeats, and each kind has one mark, in a row of its own. The slowest daily one
  and the slowest wild one are the same in the browser, and open within 2 s.
- A separate search of the charted reefs, for their pearls and for Octopus's "Just one order of six
  currents will do."
- Keys while a dialog is open, an outcome or Back under a dialog, keys after the focused button is
  disabled, a swipe let go off the reef, and fast clicks on an arrow or a tide.
- Storage that's blocked, or cleared from another tab, and a page that Back wakes after another tab
  has won a reef and changed both switches.
- Five time zones, a clock that jumps a day, controls that stay put through a game at 16 window
  sizes, and hints on The Cathedral with the processor slowed six times (under half a second).

No real phone, GPU, screen reader or other browser was tried, and nobody listened to the chimes.

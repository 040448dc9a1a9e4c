# Reviews

## 2027-01-09, at d630373

Three bugs, all in the page and none in the rules of play. Each was seen in the built site, in
Chromium, starting with nothing saved.

### Bugs

1. **The second press of a picked tide can erase the whole game.** On reef 4, send up, down, down,
   left by the arrow keys, and Tab to "Tide 1, up". Send up, which is the last tide, and press Enter
   while its larvae are still drifting (1.2 s). The tide is picked. Once "The tides ran out" shows,
   press Enter again.
   - Right: the tide goes, and the row is down, down, left, up. README.md says that pressing a picked
     tide again takes it out, by Enter or Space too, and that this works after a loss.
   - Seen: the tide still shows as picked, but the focus has moved to Try again by itself. The press
     empties the row and forgets the saved game, and neither Undo nor a reload brings it back.
   - A win goes the same way. With up, left, up, down, down and Space, the second press opens reef 5
     where it should earn the pearl, and Back finds reef 4 afresh.
2. **Escape doesn't always drop the pick, so the next single press takes the tide out.** On reef 4,
   send up, left. Click the sound button and leave the mouse there. Press 1, then Escape, then 1.
   - Right: Escape drops the pick, so the last press only picks, and the row is still up, left. The
     ticket says so, and README.md excepts only an Escape that closes a dialog.
   - Seen: the button's tooltip appears at the first 1, and Escape only hides it. The tide stays
     picked, so one more 1 takes it out for good.
   - It also happens if, after picking, the pointer rests on How to play or Shift+Tab reaches it.
3. **Choosing the reef that's already open doesn't open its saved game or dead ends.** Open reef 4
   in two tabs. In the second, send up, down, down, left, up, and Undo, which leaves four tides spent
   and up crossed. In the first, choose Reefs and then Little Arch.
   - Right: the first tab shows up, down, down, left, with up crossed. README.md says "However a reef
     is opened, it opens where you left it in this browser", and that each tab sees the other's dead
     ends on next opening the reef. For dropping a pick, it counts this very step as opening one.
   - Seen: an empty row and "5 tides left". A current sent there replaces the saved game. Playing the
     same four currents shows no cross until a reload.

### For the owner to decide

- **One pick can remove several tides, and only one shows as about to go.** On reef 23, send left,
  up, right, down, left, right, right, up, and take out the fourth. Five tides go with no word, and
  Undo brings none back. More than one goes in 7% of all the ways to take a tide out of a charted
  game. README.md and How to play allow it, but the ticket says that the later currents move up.
- **A finger on the first unspent tide can press the spent one beside it.** On reef 24 in a window
  320 px wide, send right, up, left, and tap the middle of the fourth tide with a 28 px fingertip.
  The third is picked. A 12 px one does it from 4 px off center, and a second such tap takes the tide
  out. The ticket says that an unspent tide does nothing. This was emulated touch, in which the
  browser moves a tap to the nearest button, so try it on a real phone.
- **Two of README.md's rules disagree about a wild reef's dead ends.** On wild-44, press L, send
  down, left, and undo both. In a second tab, earn its pearl by up, left, right, up, down, and then
  send a current on wild-45. Send down in the first tab. The dead end after down, left is saved
  again, as "saves them again if a current is sent there" allows and "What a pearl forgot is only
  saved again if it's found again" forbids. The cross is still a true one.
- **With no room to save, a win isn't kept.** The page awards the pearl and says "Your changes
  couldn't be saved on this device", which seems fair.

### Tried, and found right

- 6,600 random steps on all 24 charted reefs, three wild ones and three daily ones, against a model
  written from the rules. They had 297 tides taken out and 129 wins, with hints, Undo, Restart, the
  lookout and reloads. The row, reef, pick, flags, crosses, hints, saved game, saved dead ends and
  logbook agreed at every step.
- The next 365 daily reefs and 300 wild ones. Each is different, its pearl asks for just its shortest
  way, and it opens within half a second.
- Odd addresses, years 0 and 9999, and leap days. Held keys, the number pad, digits that need Shift,
  Caps Lock, and double clicks on Try again and Next reef. A page woken by Back, storage that's
  really full, forced colors and small phones.

No real phone, screen reader or other browser was tried, and nobody listened to the chimes.

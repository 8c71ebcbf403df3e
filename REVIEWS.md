# Reviews

## 2027-01-09, of commit 1a2e2b1
### What I tried
- On the page, in Chromium: double clicks, held keys, keys under a dialog, a late second finger, a
  lost GPU, odd addresses, and the tally, a followed bird and the ending in 35 sizes of window.
- Through tests that aren't committed: the first 12 winters of each kind with 2,400 fathers, the first
  12 ordinary ones with 300, three of each kind with 6,000, and storm winters with 1 to 1,000. Also a
  blizzard into a corner all winter, and ridges that are drawn as the camera moves.
- Four storm winters of random requests, checking free space, fat, eggs, who seeks shelter, the storm's
  strength and the winter left alone. No proved rule broke, and nothing panicked.

### Bugs, worst first
1. **The ending counts eggs as saved or lost by ice that no bird ever felt.**
   - Input: `/?storms=1`. Pause as day 9 begins, press R, click the eraser, and play to the end.
   - Right: "You saved none and lost none". No time passed while the ice stood, and the wind was never
     touched, so the birds had just the winter that they'd have had alone.
   - Seen: "You lost 14 eggs", with 2,287 against 2,301. In a test, the same on days 2, 3, 5, 6, 8, 12
     and 20 gave +2, −5, −4, +8, −8, +7 and −7. Two blocks in the floe's far southeast corner, raised on
     day 9, lost 16. Leveling the ice and putting it straight back, with no time between, also changes
     the ending: with R on day 6 and that slip on day 9, the count wasn't what it was without the slip.
2. **One unbroken drag raises a broken ridge, if the pointer rests on the way.**
   - Input: `/` at 960 by 600, on day 3, with Hurry and the Ice tool. Drag straight down over open snow
     from (850, 240) to (850, 480), and rest for three seconds halfway, without letting go.
   - Right: one ridge. README.md says that ice rises all along a drag, and that a straight ridge has no
     gap unless it's drawn through birds.
   - Seen: two ridges, with open snow between them that birds can walk through. In a test the gap was
     about 2 m. While following a walker, a rest of one second left about 2 m at the usual pace, and
     6 m or more in a hurry.
3. **A double click on "Begin a storm winter" can begin an ordinary one.**
   - Input: `/?fathers=20&day=64`. At the ending, double-click the storm button.
   - Right: a storm winter, as the button said at both clicks.
   - Seen: day 1 of an "Ordinary winter", with no question. With 100 or 180 ms between the clicks, that
     was 3 tries of 8. In the others a storm winter began, under "Begin an ordinary winter?"
4. **On a small phone that's held sideways, the storm's warning hides a figure.**
   - Input: `/?storms=1&day=46` at 568 by 320, and press R.
   - Right: all of the tally can be read. README.md says that it fits a phone.
   - Seen: "Storm from the south in 2 days" covers the average fat of the winter left alone, while the
     hint shows. At 568 by 260 the hint and the toolbar overlap the tally too.
5. **The storm button's tooltip can name the wrong kind of winter.**
   - Input: `/?fathers=20&day=64`. At the ending, click "Begin a storm winter", and then press Shift+S.
   - Right: no tooltip, or "Begin a storm winter", which is what the button now does.
   - Seen: in the ordinary winter that follows, it says "Begin an ordinary winter".

### For the owner to decide
- **A slip of the eraser can cost a third of the ice, even if it's taken back within a second.**
  README.md says that a block whose place a bird has taken is left out for good. In `/?storms=1`, I
  pressed R on day 6 and drew a ridge just south of the huddle, which the storm then drove against it.
  Leveled on day 9 and put back one second later, 179 of 262 blocks rose. The page doesn't say that
  any were lost. Should they rise once their places are free?
- **A pinch can calm the wind for a minute.** If the first finger slides 12 pixels before the second
  lands, a gale drops to "Calm, 5 km/h", and the winter counts as touched. At 8 pixels it doesn't.
- **A double click on "Put the ice back" often levels it again.** That was 3 tries of 4, with 150 ms
  between the clicks. The offer then stands again. Holding P likewise flips the pause at each repeat.
- **An address that can't be used is ignored without a word.** `/?fathers=1,000` and `/?fathers=6001`
  both give 2,400 fathers.

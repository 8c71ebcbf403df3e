# Reviews

## 2027-01-09, of commit 1a2e2b1
### What I tried
- On the page, in Chromium: double clicks, held keys, keys under a dialog, a late second finger, a
  lost GPU, odd addresses, and the tally, a followed bird and the ending in 35 sizes of window.
- Through tests that aren't committed: the first 12 winters of each kind with 2,400 fathers, the first
  12 ordinary ones with 300, three of each kind with 6,000, and storm winters with 1 to 1,000. Also a
  blizzard into a corner all winter, and ridges that are drawn as the camera moves.
- Four storm winters of random requests, checking free space, fat, eggs, who seeks shelter, the storm's
  strength and the winter left alone. No proved rule broke, and nothing panicked.

### Bugs, worst first
1. **The ending counts eggs as saved or lost by ice that no bird ever felt.**
   - Input: `/?storms=1`. Pause as day 9 begins, press R, click the eraser, and play to the end.
   - Right: "You saved none and lost none". No time passed while the ice stood, and the wind was never
     touched, so the birds had just the winter that they'd have had alone.
   - Seen: "You lost 14 eggs", with 2,287 against 2,301. In a test, the same on days 2, 3, 5, 6, 8, 12
     and 20 gave +2, −5, −4, +8, −8, +7 and −7. Two blocks in the floe's far southeast corner, raised on
     day 9, lost 16. Leveling the ice and putting it straight back, with no time between, also changes
     the ending: with R on day 6 and that slip on day 9, the count wasn't what it was without the slip.
2. **One unbroken drag raises a broken ridge, if the pointer rests on the way.**
   - Input: `/` at 960 by 600, on day 3, with Hurry and the Ice tool. Drag straight down over open snow
     from (850, 240) to (850, 480), and rest for three seconds halfway, without letting go.
   - Right: one ridge. README.md says that ice rises all along a drag, and that a straight ridge has no
     gap unless it's drawn through birds.
   - Seen: two ridges, with open snow between them that birds can walk through. In a test the gap was
     about 2 m. While following a walker, a rest of one second left about 2 m at the usual pace, and
     6 m or more in a hurry.
3. **A double click on "Begin a storm winter" can begin an ordinary one.**
   - Input: `/?fathers=20&day=64`. At the ending, double-click the storm button.
   - Right: a storm winter, as the button said at both clicks.
   - Seen: day 1 of an "Ordinary winter", with no question. With 100 or 180 ms between the clicks, that
     was 3 tries of 8. In the others a storm winter began, under "Begin an ordinary winter?"
4. **On a small phone that's held sideways, the storm's warning hides a figure.**
   - Input: `/?storms=1&day=46` at 568 by 320, and press R.
   - Right: all of the tally can be read. README.md says that it fits a phone.
   - Seen: "Storm from the south in 2 days" covers the average fat of the winter left alone, while the
     hint shows. At 568 by 260 the hint and the toolbar overlap the tally too.
5. **The storm button's tooltip can name the wrong kind of winter.**
   - Input: `/?fathers=20&day=64`. At the ending, click "Begin a storm winter", and then press Shift+S.
   - Right: no tooltip, or "Begin a storm winter", which is what the button now does.
   - Seen: in the ordinary winter that follows, it says "Begin an ordinary winter".

### For the owner to decide
- **A slip of the eraser can cost a third of the ice, even if it's taken back within a second.**
  README.md says that a block whose place a bird has taken is left out for good. In `/?storms=1`, I
  pressed R on day 6 and drew a ridge just south of the huddle, which the storm then drove against it.
  Leveled on day 9 and put back one second later, 179 of 262 blocks rose. The page doesn't say that
  any were lost. Should they rise once their places are free?
- **A pinch can calm the wind for a minute.** If the first finger slides 12 pixels before the second
  lands, a gale drops to "Calm, 5 km/h", and the winter counts as touched. At 8 pixels it doesn't.
- **A double click on "Put the ice back" often levels it again.** That was 3 tries of 4, with 150 ms
  between the clicks. The offer then stands again. Holding P likewise flips the pause at each repeat.
- **An address that can't be used is ignored without a word.** `/?fathers=1,000` and `/?fathers=6001`
  both give 2,400 fathers.

## 2027-01-09, a second review, of commit 29c2bb5
The code is the same as in the review above, so its findings still stand and aren't repeated here.

### What I tried
- On the page, in Chromium: the shore, the heat camera, the far distance, wind and ice in a pause,
  endings in a blizzard and in the crowd, and the focus as buttons go or are disabled. Also Caps Lock,
  the right mouse button, a drag that ends on the toolbar or under Help, larger fonts, and a pinch on
  a panel, with a phone emulated.
- Through tests that aren't committed: ordinary winters 13 to 30, in which every egg hatched, and eight
  winters each of 310, 350, 400 and 500 fathers, in which two thirds of the living stood until the thaw.
  R at every warning saved 87 to 142 eggs in each of storm winters 4 to 8.
- Also through tests: R at just one warning, the arrow keys in a storm and in the thaw, and rings and
  walls of ice. No bird got through a wall that I watched for 20 days, chicks showed inside a ring,
  and nothing panicked.

### Bugs, worst first
1. **On a phone, a pinch on the ending can put the toolbar out of reach for the whole next winter.**
   - Input: `/?fathers=20&day=64` on a touch screen of 390 by 664. At the ending, spread two fingers on
     the small chart to read it, from 100 to 170 pixels apart. Then tap "Begin another winter".
   - Right: the toolbar and the panels show, or a gesture brings them back. A phone has no keys, so
     without the toolbar there's no ice, pause or Help.
   - Seen: the whole page stays magnified 1.7 times. The toolbar, the day and the wind are off the
     screen, and the tally is cut off. Five pinches in different places, a swipe and a double tap all
     left it so. The pinches zoomed the camera, and the swipe raised a blizzard. A pinch on Help
     magnifies the page too. This was Chromium's emulation, and not a real phone.
2. **Once a winter has been touched, a drag in the sky changes how many eggs hatch.**
   - Input: `/?storms=1` at 960 by 600. Press R as day 6 begins. As day 20 begins, drag with the Ice
     tool across the sky, from (400, 30) to (560, 30). Play to the end.
   - Right: 2,163 eggs, as without that drag. It raises no block, and README.md says that a ridge in
     the sky isn't touching.
   - Seen: 2,185 eggs, and "You lost 116 eggs" in place of 138. In a test, such a drag on days 9, 10
     and 12 gave +19, −5 and +16. After a press of ↓ on day 6 and no R, one on day 9 turned "You saved
     none and lost none" into "You lost 16 eggs". It's like bug 1 above, but here no ice rises at all.
3. **No ice rises on a wide band of snow along the shore.**
   - Input: `/` at 960 by 600. Pause, press X three times, and choose Ice. Drag over the open snow from
     (75, 300) to (75, 430), and then from (380, 360) to the water at (10, 360).
   - Right: two ridges, of which the second reaches the water. The hint says "Draw across the snow to
     raise a ridge of ice", and README.md says that ice rises all along a drag.
   - Seen: the first drag, of about 30 m, raises nothing, and the page doesn't say why. The second
     ridge stops about 13 m short of the water, on snow that looks like all the rest.

### For the owner to decide
The first three are in `/?storms=1`, where 2,301 eggs hatch if it's left alone.

- **Heeding only the first warning more than doubles the deaths.** Press R on day 6, as Help advises,
  and do nothing more. The ending says "You lost 138 eggs". The huddle drifts onto that ridge, and on
  day 55 it's astride it, with hundreds of birds walking the long way round. In tests, R on day 7 lost
  121, and R on day 6 of the second winter lost 59. Leveling the ridge on day 13 saved 26, and the other
  13 single ridges that I tried all saved some. README.md says that ice can split or trap birds, but
  Help doesn't. Should it say to level an old ridge, or should walkers cope with one?
- **Turning a storm with an arrow key makes it last up to a week longer.** One press of → on day 32,
  a storm's last, leaves "Blizzard, 120 km/h" still blowing on day 37, and loses 69 eggs. In a test, →
  and then ← at once lost 51. Your minute goes on "at the strength that you asked for", but those keys
  ask for none, and a minute outlasts every storm. Should a wind that's only turned die down with it?
- **In the thaw, "Blow more gently" starves birds.** One press of ↓ on day 57 drops the wind from 80 to
  55 km/h, and loses 25 eggs. That follows from your wind biting in the thaw, which the page never
  mentions. Should a wind that's gentler than the weather's own do harm?
- **In a pause, R raises its ridge against the wind that you've just replaced.** At `/`, pause, drag a
  blizzard from the east, and press R. The panel still says "Gale, 75 km/h, from the west", and the ridge
  rises in the west. Once you play, it's downwind, in the huddle's way.
- **The heat camera shows ice in its daylight colors.** On day 1 a ridge is white and pale blue, so by
  the birds' scale it looks warmer than the freezing birds beside it, who are deep blue.

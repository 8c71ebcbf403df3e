# One Coat for Everyone

2,400 emperor penguins stand through a polar winter with eggs on their feet and no food. Cold birds
peel off the windward side, walk round and become someone else's shelter. Overheated ones push out,
steaming. Tiny steps cross the huddle as waves, and the whole mass wanders downwind and leaves a
stained track. A winter is 64 days, or eight and a half minutes, from sunset through the aurora to a
thaw. Then the egg of every father who still has any fat hatches.

    stet run    # serves it at http://127.0.0.1:8080, for a browser that has WebGPU

## What you can do
- **Swing the wind** by dragging, or with the arrow keys. A longer drag blows harder. Your wind lasts
  a minute, unless a storm begins, and then the weather takes over again. With ← and → alone, only
  its direction is yours. A drag, ↑ or ↓ makes its strength yours too, and then it bites even in the
  thaw.
- **Raise ridges** with the Ice tool, or press R for one upwind of where you're looking. One upwind
  lets the huddle rest, and it flows round one that's in its way. There are 4,000 blocks, which the
  eraser gives back.
- **Take back a slip of the eraser.** Once you've leveled the ice, its button becomes "Put the ice
  back". That, or U, raises the ridges again where they stood.
- **Tap a bird** to follow him, and see what he's doing, how he feels and how much fat he has. B
  picks the one in the middle. Once the eggs hatch, their count takes the place of his figures.
- **Switch on the heat camera,** zoom with the wheel or a pinch, look around, pause or hurry. `?`
  lists the keys.
- **Brave a storm winter.** The storm button, or Shift+S, begins the next winter as the other kind.
  The button asks first, unless the eggs have hatched. "Begin another winter" keeps the kind.
- **See what you changed.** Once you've touched the wind or raised ice, the tally shows the same
  winter left alone beside yours. The ending says how many eggs you saved or lost, charts the average
  fat in both, and lets you try the winter again.
- **Change the start** in the address, as in `/?fathers=600&day=30`, or `/?storms=1` for a storm
  winter. There can be 1 to 6,000 fathers.

## The rules
### Proved
The claims are in site/src/rules for a bird and a step, in life/winter.stet for a turn, in
life/weather.stet for a storm, and in world.stet and app.stet for the viewer. They hold in winters of
both kinds.

- **A bird steps only into free space.** No two bodies, whether birds or ice, ever stand closer than a
  body's width. A step is taken exactly when the bird has chosen to move and its end is free and on
  the floe, and it moves nothing else.
- **Ice rises only where nothing stands.** Each block that's tried rises if there's room for it, until
  there are 4,000. That a drag or R tries the right blocks, and so makes a whole ridge, is only tested.
- **Every bird has his turn, and one step at most.** A step is shorter than half a body, so he can't
  hop over one. If he has chosen to move, he tries five steps toward his goal, and takes the first that
  there's room for. Once the winter is over, nobody moves or burns fat.
- **A bird seeks more shelter only when he's cold,** and never once he's tucked in. Seeking it means
  shuffling closer or walking around. One who's holding still takes no step.
- **A bird who's overheated tries to get out,** as long as he has fat. One who isn't cold, overheated
  or cooling off either stays put or gives way, by a step that depends only on his neighbors and the
  wave that he's in.
- **A freezing bird in the open sets out to walk, unless a third of the living are walking already.**
  Once he has set out, that limit doesn't stop him. No turn raises the number of walkers above a third
  of the living, rounded up.
- **Exposure is what makes him cold.** While he has fat, less exposure never leaves him colder. At a
  tenth of the worst exposure or less, he never turns cold, and warms up if he is. At three tenths or
  more, he cools in every turn, until he has no warmth left.
- **Fat falls by whole milligrams, and never rises.** In each turn, every bird burns exactly what his
  exposure and his step cost, down to zero. Standing always costs something, and more exposure costs
  more. A step's cost is in proportion to its length, which is measured to between 3% under and 7%
  over, and rounded down to a millimeter. A bird with no fat never moves again.
- **Only a cold bird begins a wave.** Any other can only take one up from a neighbor who's stepping
  in it. A new one begins every 2.8 seconds, if a cold bird stands well into the windward side.
- **Every egg stays with its own father.** There's one egg for each bird, it names him, and it's
  always where he stands.
- **You can't feed or move a bird.** No request of yours changes a bird, his place or the day, except
  those that begin a winter or try it again.
- **Raising, leveling or putting back ice changes only the ice and the shelter.** It tells the birds
  nothing new of each other or of the wind. That the same blocks give the same shelter is only tested.
- **Nothing that you do reaches the winter left alone.** It starts as a copy of yours from just before
  your first touch, and then plays one turn for each of yours, at any pace. Looking and following
  change neither winter. It isn't proved that every egg that you save or lose is your doing, and some
  can be chance.
- **After the hatching, nothing that you do changes the ending's figures,** short of beginning a
  winter: not the birds, their fat day by day, or the winter left alone.
- **Putting the ice back raises it only where the last leveling took it away.** Every one of those
  blocks rises, unless a bird is in its way. With no offer to put it back, asking changes nothing.
- **That offer lasts until you take it, raise a block or begin a winter,** and then it's gone. No other
  request ends it or changes its blocks, and nor does time.
- **Turning the wind doesn't change how hard it blows, or whether it bites,** then or as time passes,
  except that it renews the minute of a strength that you asked for. That's proved of the weather by
  itself. That ← and → only turn it, and that nothing else in a winter changes it, is only tested.
- **A storm ends your wind as it begins, and never weakens while it blows.** What's proved is that it
  doesn't weaken as time passes, whatever wind you've asked for. No claim covers the moment at which
  you ask. That each storm begins and ends on its day is only tested.

### Where the proofs stop
They show that a turn uses the formulas for exposure, pushing and steering, which are in floats, and
not that those are right. They also take most figures from the code, such as the 4,000 blocks, the
2.8 seconds and the warmth that counts as cold, so they wouldn't notice a wrong one. They say nothing
of what's drawn, or of which request a button sends.

They don't rule out a panic either. Indexes, sums and `require` lines that aren't proved safe are
checked at run time, as is that a bird who's followed has an egg.

### Only tested
- How exposed a bird is, whether he's in the open or on the windward side, and which way each choice
  takes him: that walkers end up in the lee, and that hot birds go outward.
- That the push of a bird's neighbors points away from them, and owes nothing to where the huddle
  is. The search for them is proved to find them all.
- That a wave spreads at all, and at a steady pace.
- That the usual colony stays huddled until the thaw, that each wave reaches most of it, and that
  it hatches every egg. That's one winter, in its own weather.
- That 300 fathers keep at least half of the living standing until the thaw, with walkers and waves
  in each of the first seven weeks, and hatch at least 180 eggs. That's three winters. 600 are tried
  in one, and 300 to 1,000 in a minute of blizzard.
- With a few hundred birds and for part of a winter, that the huddle wanders downwind in one piece,
  that it stains the snow, that ridges shelter it, and that it loosens in the thaw.
- That a huddle goes along each of the four shores, either way, however squarely a blizzard blows
  onto it. That's 300 birds, and the usual colony at the western shore, where at most 24 starve.
- That a wind whose strength is yours counts in full in the thaw, for the colony and the lone bird, and
  nothing else does.
- That an ordinary winter is as it was before there were storms. That's the first one, whose fat at
  the end is pinned to the milligram.
- The storms' days, directions and warnings, the 3 kg, that a storm sets in within half a day, that
  you can turn it, and that R faces the one that's coming.
- That 40 to 400 starve in each of the first three storm winters left alone, and that a ridge at each
  warning saves some in each, and at least half over the three.
- That the tally, the ending and its chart show the right figures of each winter, that a winter
  that's tried again is the same one, and that it all fits a phone of 360 by 640 or 800 by 360.
- That ice rises all along a drag, and that a ridge has no gap, however fast it's drawn, however it
  bends and whatever ice it crosses. One that's drawn through birds does have gaps where they stood.
- That one drag's ridge is whole however the camera moves, and that separate drags aren't joined.
- That the lee follows the ice and the wind in a pause and in spring too.
- That whatever you do with the ice in a pause, no bird can tell, if the same blocks stand when time
  goes on, in whatever order they rose. That's 60 birds for five seconds, and five whole storm winters.
- That ice which is put back shows, and shelters as it did, and that the eraser's button shows the
  offer. Six days of a winter with 300 birds, in which none is put back, are pinned to the milligram.
- That the kind's label stays in one place, clear of the panel below, and that the ending's chart is
  at least 100 pixels high in windows from 900 by 540 up. That's in a few windows, with one set of
  fonts.
- That a tap picks the bird who's painted there, that a pinch keeps hold of the ground and works no
  tool, and that every kind of request has a key or a button.
- That a double click or tap on the storm button or the eraser's counts once, and that clicks a second
  apart both count.
- That no pinch magnifies the page, and that a finger scrolls Help and the ending. That's in Chromium,
  with a phone emulated.
- That each father and his egg are drawn where he stands, that the panels' figures are right, and
  that no button or key but those for it begins a new winter.
- The picture. Tests with a GPU look for the huddle, walkers, a wave, the track, blowing snow, ice, a
  shadow, an egg, a chick, steam, a buried bird, open water on each side, the sun, the moon, the
  aurora, a storm's bank and its thicker snow, and try a pinch. Nothing tests the icebergs, and it has
  only been run on a software GPU.

## Other rules and limits
- A bird who isn't cold still moves for a neighbor: he makes room when he's leaned on, and keeps in
  step with a wave. Both press toward the middle, so he may be carried inward as he gives way, though
  he never seeks shelter.
- Only a step's end has to be free, so on the way a bird may brush a neighbor by about a centimeter.
- Birds plan no route, so ice can split or trap them.
- Only the ice that stands while time passes matters to the birds.
- One drag raises one ridge. If the camera moves meanwhile, the ridge goes on in a straight line from
  where it had got to. It isn't joined across the sky, to another drag, or into a new winter.
- Ridges stay as they are until the eraser or a new winter takes them all, with no question. Only the
  eraser can be taken back. A reload keeps nothing.
- In an ordinary winter, a colony of 300 or more keeps a standing huddle until the thaw, though a
  small one loses some birds even in its own weather. One of fewer than 300 may perish.
- The thaw takes away every bird's exposure from day 56 to day 58, and the lone bird's too. But while
  the wind's strength is yours, the part that comes from wind counts in full, on any day until the
  hatching.
- A bird whose fat runs out stays where he is, with his egg, and the snow covers him. Ordinary weather
  seldom does that to a full colony. A storm winter, a long blizzard, ice or a corner can.
- The floe is 200 meters square. A huddle that's blown to its edge goes along the shore, the way that
  the wind slants. Within six degrees of square, it keeps on the way that it was going. A corner may
  still trap it.
- On the storm button and the eraser's, a press within half a second of the last doesn't count, so a
  double click does what the button said before it.
- On a touch screen, a pinch on the snow zooms the camera, and none magnifies the page. One finger
  scrolls Help and the ending.
- The glow between the birds is their warmth, drawn as if it were light.

### Rough edges
The reviews found these, and the owner has chosen to leave them.

- The huddle can drift onto an old ridge, which can cost more eggs than the ridge saved.
- In the thaw, even a wind that you've made gentler bites, and can starve birds.
- No ice rises on a band of snow along the shore, which can be 13 m wide, and the page doesn't say why.
- Ice that's put back even a second later can lose a third of its blocks to birds who were pressed
  against it, and the page doesn't say so.
- In a pause, the wind that you ask for has yet to blow, so R raises its ridge against the old one.
- A pinch whose first finger slides about 12 pixels before the second lands works the tool. So it can
  calm the wind for a minute, and counts as a touch.
- Holding P flips the pause at each repeat.
- A number in the address that can't be used, as in `/?fathers=6001`, is ignored without a word.
- On a small phone that's held sideways, a storm's warning, the hint or the toolbar can cover part of
  the tally.
- The storm button's tooltip keeps its words if the kind of winter changes while it's open.
- The heat camera shows ice in its daylight colors, so a ridge can look warmer than a freezing bird.

### Putting the ice back
- Only the last leveling can be taken back. The offer stands however many days pass, at any pace, in a
  pause and after the hatching.
- It ends when you take it, when you raise a block of new ice, or when any winter begins, even the
  same one again. Blowing and looking don't end it, and nor does a ridge that raises no block.
- While there's no offer, U does nothing, and isn't a touch.
- Ice never rises under a bird, living or buried, and never moves him. So a block whose place he has
  taken since is left out for good, and the ridge has a gap there, as one that's drawn through birds
  does. The offer ends even if no block could rise.

### A storm winter
- Each father, and the lone bird, begins with 3 kg less than in the ordinary winter of that number.
- Storms blow at full strength on days 8–12, 18–22, 28–32, 38–42 and 48–52. In the first winter they
  come from the north, southeast, west, northeast and south, and each later winter, of either kind,
  turns them 45 degrees clockwise. One sets in within half a day, and dies down as your wind does.
- For two days before each, the page warns of it, a dark bank of snow gathers on its side of the
  picture, and R raises its ridge against it. While it blows, the snow is thicker and the page counts
  the days left, including today.
- A storm ends your wind as it begins. After that you can turn it for your usual minute, but not
  weaken it. If your minute outlasts it, your wind goes on at the strength that you asked for. If you
  only turned it, it dies down as it would have.

### Left alone
- That's the same winter, with the same fathers and first day, had you never touched the wind or
  raised ice. Looking, following, pausing and hurrying aren't touching. Nor is a ridge that raises no
  block, such as one that's drawn in the sky.
- From your first touch the page plays both winters, which nearly doubles a turn's work. A slow
  machine then hurries less fast, and gives the same figures.
- At the hatching, the camera goes to a father near the front who isn't behind a ridge, unless you're
  following one. In a short window the ending scrolls, so as not to cover him.
- Average fat is that of the birds who have any left, so saving thin birds can lower it.
- "Try this winter again" begins it from the same first day, with none of your ice or wind. Any other
  new winter begins on day 1.

## The code
It's all in site/src.

| | |
|-|-|
| rules/ | The floe, a bird and the colony, with their claims. Start here |
| life/ | Wind, storms, shelter, senses, steering and waves. winter.stet plays a turn, and promises.stet has the words that its claims use |
| art/ | The camera, the light and every shader. painter.stet draws a frame |
| page/ | The pointer, the keys, the toolbar, the panels and the chart |
| world.stet, app.stet | A winter with its viewer, the same one left alone, and the page that runs them |

The birds move on the CPU, 20 turns a second, and the blowing snow on the GPU. There are no images.

The page uses Stet's look, icons, dialog, tooltips, shortcuts and extra/gestures. It leaves
extra/zoomable, which scales a finished picture, since zooming here moves the camera. It leaves toasts
too, since its notices have to stay for as long as they're true, and extra/data_table, since its only
table is two fixed rows of figures, with nothing to sort, search or select.

# One Coat for Everyone

This is a world to watch and meddle with in a browser. It shows how a huddle keeps emperor penguins
alive, and lets you find out what your own wind and ice would do to them.

2,400 fathers stand through a polar winter with eggs on their feet and no food. Cold birds peel off
the windward side, walk round and become someone else's shelter, while overheated ones push out. The
glow between them is their warmth. A winter lasts 64 days, or eight and a half minutes, and then the
egg of every father who still has any fat hatches.

## Play a winter

    stet run

1. Open http://127.0.0.1:8080/?storms=1 in a browser that has WebGPU. You'll see a dark huddle at
   sunset, on "Day 1 of 64" of a "Storm winter".
2. Click Hurry, the double arrow, and just watch for a few minutes. On day 6 the page warns "Storm
   from the north in 2 days", and four more storms follow. The ending says "You left this winter
   alone" and "2,301 of 2,400 eggs hatched."
3. Click "Try this winter again", and then Play. As each of the five warnings appears, press R to
   raise a ridge of ice against the storm. If you're prompt, the ending says that you saved about 70
   eggs.

Without `?storms=1` the winter is an ordinary one. The address can also set the first day, and a
colony of 1 to 6,000, as in `/?fathers=600&day=30`. On the page, `?` lists the keys.

- **Swing the wind** by dragging, and drag further to blow harder. ← and → ask only for a direction,
  while a drag, ↑ or ↓ makes the strength yours too.
- **Raise ridges** with the Ice tool, or press R for one upwind of where you're looking. They stand
  until the next winter, or until the eraser levels them all without asking. Its button then becomes
  "Put the ice back", and U does the same.
- **Tap a bird** to follow him and see his figures, or press B for the one in the middle. You can
  also look around, zoom with the wheel or a pinch, pause and switch on a heat camera.
- **Change the kind of winter** with Shift+S or the storm button, which asks first unless the eggs
  have hatched. "Begin another winter" keeps the kind.

## What is proved
`stet prove` proves these rules, for winters of both kinds.

### The birds
- **A bird steps only into free space.** No two bodies, whether birds or ice, ever stand closer than
  a body's width. A step is taken exactly when he has chosen to move and its end is free and on the
  floe, and it moves nothing else.
- **Every bird has his turn, and one step at most.** A step is shorter than half a body, so he can't
  hop over one. He tries five steps toward his goal, and takes the first that there's room for. Once
  the winter is over, nobody moves or burns fat.
- **A bird seeks more shelter only when he's cold,** and never once he's tucked in. Seeking it means
  shuffling closer or walking around. One who's holding still takes no step.
- **A bird who's overheated tries to get out,** as long as he has fat. One who isn't cold,
  overheated or cooling off either stays put or gives way, by a step that depends only on his
  neighbors and his wave. Making room for a neighbor, or keeping in step with a wave, may carry him
  inward.
- **A freezing bird in the open sets out to walk,** unless a third of the living are walking
  already. That limit doesn't stop one who has set out. No turn raises the walkers above that third,
  rounded up.
- **Exposure is what makes him cold.** While he has fat, less exposure never leaves him colder. At a
  tenth of the worst exposure or less, he never turns cold, and warms up if he is. At three tenths
  or more, he cools in every turn, until he has no warmth left.
- **Fat falls by whole milligrams, and never rises.** In each turn, every bird burns exactly what
  his exposure and his step cost, down to zero. Standing always costs something, and more exposure
  costs more. A step costs in proportion to its length, which is measured to between 3% under and 7%
  over, and rounded down to a millimeter. A bird with no fat never moves again.
- **Only a cold bird begins a wave.** Any other can only take one up from a neighbor who's stepping
  in it. A new one begins every 2.8 seconds, if a cold bird stands well into the windward side.
- **Every egg stays with its own father.** Each bird has one, and it's always where he stands.

### The wind and the ice
- **Turning the wind doesn't change how hard it blows, or whether that strength is yours,** then or
  later. It only renews the minute of a strength that you asked for. That's proved of the weather by
  itself, and not of the keys or the rest of a winter.
- **A storm ends your wind as it begins, and never weakens as time passes,** whatever wind you've
  asked for. No claim covers the moment at which you ask.
- **Ice rises only where nothing stands.** Each block that's tried rises if there's room for it,
  until there are 4,000. Leveling takes them all away. Which blocks a drag or R tries is only
  tested.
- **Working the ice changes only the ice and the shelter.** It tells the birds nothing new of each
  other or of the wind.
- **The last leveling can be taken back.** Just its blocks rise again, except that one whose place a
  bird has taken, living or buried, is left out for good. The offer ends when you take it, when you
  raise a new block or when any winter begins. Nothing else ends or changes it, not even time.
  Without an offer, asking does nothing.

### Your part
- **You can't feed or move a bird.** No request of yours changes a bird, his place or the day,
  unless it begins a winter.
- **Nothing that you do reaches the winter left alone.** That's a copy of yours from just before
  your first touch, which plays one turn for each of yours, at any pace. Looking and following
  change neither winter.
- **After the hatching, nothing that you do changes the ending's figures,** short of beginning a
  winter.

### Where the proofs stop
They show that a turn uses the formulas for exposure, pushing and steering, and not that those are
right. They take most figures from the code, such as the 4,000 blocks, the 2.8 seconds and the
warmth that counts as cold, so they wouldn't notice a wrong one. They say nothing of what's drawn,
or of which request a button sends. Nor do they rule out a panic, since whatever isn't proved safe
is checked at run time.

## What is only tested
`stet test` tries these rules on some winters and windows, and not on all.

### The birds
- Tests check how exposed a bird is, and whether he's in the open or on the windward side. Walkers
  end up in the lee, hot birds go outward, and waves spread at a steady pace. The push of a bird's
  neighbors points away from them, wherever the huddle is. Only the search for them is proved, to
  find them all.
- The huddle wanders downwind in one piece, stains the snow and loosens in the thaw. That's tried
  with a few hundred birds.
- In the first ordinary winter, the usual colony stays huddled until the thaw, each wave reaches
  most of it, and every egg hatches. Its fat is pinned to the milligram.
- In an ordinary winter, a colony of 300 or more keeps at least half of its living birds standing
  until the thaw. In three winters, 300 fathers have walkers and waves in each of the first seven
  weeks, and hatch at least 180 eggs. 600 are tried in one winter, and 300 to 1,000 in a minute of
  blizzard.
- The floe is 200 meters square, and a huddle that's blown to its edge goes along the shore, the way
  that the wind slants. Within six degrees of square, it keeps on the way that it was going. That's
  tried with 300 birds on every shore, and the usual colony in the west, where at most 24 starve.

### The wind and the storms
- Your wind lasts a minute, and then the weather takes over. ← and → only turn it.
- The thaw takes away all exposure from day 56 to day 58, for the colony and for the lone bird in
  the tally. But while the wind's strength is yours, the wind still bites in full, until the
  hatching.
- In a storm winter each father, and the lone bird, begins with 3 kg less. Storms blow at full
  strength on days 8–12, 18–22, 28–32, 38–42 and 48–52. One sets in within half a day, and dies down
  as your wind does. In the first winter they come from the north, southeast, west, northeast and
  south. Each later winter, of either kind, turns them 45 degrees clockwise.
- For two days before a storm, the page warns of it, a dark bank gathers on its side of the picture,
  and R raises its ridge against it. While it blows, the snow is thicker and the page counts the
  days left, including today.
- You can turn a storm. If your minute outlasts it, the wind then takes any strength that you asked
  for, and otherwise dies down.
- Left alone, the first three storm winters hatch exactly 2,301, 2,250 and 2,136 eggs. A ridge at
  each warning saves some of the rest in each, and at least half over the three.

### The ice
- A ridge upwind lets the huddle rest, and the huddle flows round one that's in its way. The lee
  follows the ice and the wind in a pause and in spring too.
- Ice rises all along a drag, and has no gap except where birds stood, however fast it's drawn,
  however it bends and whatever ice it crosses.
- One drag raises one ridge. If the camera moves meanwhile, the ridge goes straight on from where it
  had got to. It isn't joined across the sky, to another drag, or into a new winter.
- Only the blocks that stand while time passes matter to the birds, and not when or in what order
  they rose. That's tried with 60 birds for five seconds, and in five whole storm winters. Six days
  of 300 birds, with ridges raised and leveled, are pinned to the milligram.
- The eraser's button shows the offer, and ice that's put back looks and shelters as it did.

### The tally and the ending
- Asking for wind or raising ice is a touch. Looking, following, pausing and hurrying aren't, and
  nor is a ridge that raises no block. From your first touch, the tally shows the winter left alone
  beside yours.
- The ending takes the place of the tally or of a followed bird's figures. It says how many eggs you
  saved or lost, and charts the average fat in both winters. That average is over the birds who have
  any left, so saving thin birds can lower it.
- At the hatching, the camera goes to a father near the front who isn't behind a ridge, unless
  you're following one.
- "Try this winter again" begins the same winter from the same first day, with none of your ice or
  wind. Any other new winter begins on day 1. Only the buttons and keys that say so begin one.

### The page
- The panels' figures are right, a tap picks the bird who's painted there, and every kind of request
  has a key or a button. A tool's hint goes after 25 seconds, or once you drag.
- On the storm button and the eraser's, a press within half a second of the last doesn't count, so a
  double click does what the button said before it.
- A pinch on the snow zooms the camera, keeps hold of the ground and works no tool. No pinch
  magnifies the page, and one finger scrolls Help and the ending. That's tried in Chromium, with a
  phone emulated.
- The page fits a phone of 360 by 640 or 800 by 360, where the ending scrolls so as not to cover the
  chick. The kind's label stays in one place, clear of the panel below, and the chart is at least
  100 pixels high from 900 by 540 up. That's tried with one set of fonts.
- Each father and his egg are drawn where he stands, and snow covers one whose fat has run out.
  Tests on a software GPU look for the huddle, walkers, a wave, the track, blowing snow, ice, a
  shadow, an egg, a chick, steam, open water, the sun, the moon and the aurora. Nothing tests the
  icebergs.

## Limits
- Only a step's end has to be free, so on the way a bird may brush a neighbor by about a centimeter.
- Birds plan no route, so ice can split or trap them, and so can a corner of the floe. The huddle
  can drift onto an old ridge, which can cost more eggs than the ridge saved.
- Ordinary weather seldom starves any of a full colony, but a long blizzard can, and in the thaw so
  can a wind that you've made gentler. A small colony loses some birds, and one under 300 may
  perish.
- Some of the eggs that you save or lose can be chance.
- From your first touch the page plays two winters, which nearly doubles its work. A slow machine
  then hurries less fast, and gives the same figures.
- No ice rises on a band of snow along the shore, which can be 13 m wide, and the page doesn't say
  why.
- Ice that's put back even a second later can lose a third of its blocks to birds who were pressed
  against it, and the page doesn't say so.
- In a pause, the wind that you ask for has yet to blow, so R raises its ridge against the old one.
- A pinch whose first finger slides about 12 pixels before the second lands works the tool. So it
  can calm the wind for a minute, and counts as a touch.
- Holding P flips the pause at each repeat.
- A reload keeps nothing. A number in the address that can't be used is ignored without a word.
- On a small phone that's held sideways, a storm's warning, the hint or the toolbar can cover part
  of the tally.
- The storm button's tooltip keeps its words if the kind of winter changes while it's open.
- The heat camera shows ice in its daylight colors, so a ridge can look warmer than a freezing bird.

## The code
It's all in site/src, and a module's tests are beside it. The birds move on the CPU, 20 turns a
second, and the blowing snow on the GPU. There are no images.

| | |
|-|-|
| rules/ | These are the floe, a bird and the colony, with their claims. Start here. |
| life/ | winter.stet plays a turn, weather.stet has the wind, and ridge.stet builds a ridge. The rest are storms, shelter, senses, steering and waves, and promises.stet has the words that claims use. |
| world.stet | This passes each of the viewer's requests to viewer/, and keeps the clock. |
| viewer/ | winters.stet keeps both winters, icework.stet a drag's ridge and the offer of ice, and stage.stet the camera's subject and the scene. promises.stet says what each request may change. |
| art/ | These are the camera, the light and every shader. painter.stet draws a frame. |
| page/ | These are the pointer, the keys, the toolbar, the panels and the chart. |
| app.stet | This is the page, which runs the world and paints it. |
| page_tests/ | These test the page in a browser, a subject to a file, and share helpers/. |

The page uses Stet's look, icons, dialog, tooltips, shortcuts and extra/gestures. It leaves
extra/zoomable, which scales a finished picture, since zooming here moves the camera. It leaves
toasts too, since its notices have to stay for as long as they're true, and extra/data_table, since
its only table is two fixed rows of figures, with nothing to sort, search or select.

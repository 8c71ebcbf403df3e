# One Coat for Everyone

2,400 emperor penguins stand through a polar winter with eggs on their feet and no food. Cold birds
peel off the windward side, walk round and become someone else's shelter. Overheated ones push out,
steaming. Tiny steps cross the huddle as waves, and the whole mass wanders downwind and leaves a
stained track. A winter is 64 days, or eight and a half minutes, from sunset through the aurora to a
thaw. Then the egg of every father who still has any fat hatches.

    stet run    # serves it at http://127.0.0.1:8080, for a browser that has WebGPU

## An open question
Should a small colony be able to hold together? The brief has thousands of birds, and the usual 2,400
do. But 600 or fewer can't stay warm through a gale, nor 1,000 through a long blizzard. Nearly all of
them freeze and set out to walk, so there's no huddle left to walk behind. Then waves stop, and many
starve. With `/?fathers=300` that begins in the first week, and the huddle never forms again.

It follows from the rule that a bird who's freezing in the open walks. In a trial, having nobody set
out while 40% were already walking kept the waves coming for 300 birds and up. That's an exception to
the rule, so it's left for the owner to decide.

## What you can do
- **Swing the wind** by dragging, or with the arrow keys. A longer drag blows harder. Your wind lasts
  a minute, and then the weather takes over again.
- **Raise ridges** with the Ice tool. One upwind lets the huddle rest, and it flows round one that's
  in its way. There are 4,000 blocks, which the eraser gives back.
- **Tap a bird** to follow him, and see what he's doing, how he feels and how much fat he has.
- **Switch on the heat camera,** zoom with the wheel or a pinch, look around, pause or hurry. `?`
  lists the keys.
- **Change the start** in the address, as in `/?fathers=600&day=30`. There can be 1 to 6,000 fathers.

## The rules
These are proved, of the whole numbers in site/src/rules. The rest of the program can only propose a
step, and can't write a bird's place, fat or egg.

- **A bird steps only into free space.** No two bodies, whether birds or ice, are ever closer than a
  body's width. A step is taken exactly when the bird has chosen to move and its end is free and on
  the floe, and it moves nothing else. Ice rises only where nothing stands.
- **A bird seeks more shelter only when he's cold.** He's never shuffling closer or walking around
  otherwise, and one who's holding still takes no step. One who's freezing in the open does walk, and
  one who's overheated does try to get out, as long as he has fat.
- **Fat falls by whole milligrams, and never rises.** A turn costs an amount that grows with
  exposure, and a step costs an amount in proportion to its length, down to zero. No turn of the
  winter, and no raising or leveling of ice, gives any bird more. A bird is spent just when he has
  none, and then never moves.
- **Every egg stays with its own father.** There's one egg for each bird, it names him, and it's
  always where he stands.

These are only tested:

- How exposed a bird is, whether he's in the open, and which way each choice takes him, which are
  worked out in floats. So it's proved that only a cold bird *chooses* shelter, and tested that
  walkers end up in the lee, that hot birds go outward, and that a snug bird alone stays put.
- That the huddle wanders downwind in one piece, that waves cross it, that ridges shelter it and
  can't be walked through, and that it loosens in the thaw.
- The picture and the page. Tests with a GPU look for the huddle, walkers, a wave, the track, blowing
  snow, ice, a shadow, an egg, a chick, the sun, the moon and the aurora, and read the panels. For
  steam and for a buried bird, they check only what's handed to the GPU. Nothing tests the open
  water, the icebergs or a pinch, and it has only been run on a software GPU.

## Where the brief was silent
- A bird who isn't cold still moves for a neighbor: he makes room when he's leaned on, and keeps in
  step with a wave, which only a cold bird begins. That step depends on his neighbors alone.
- A bird whose fat runs out stays where he is, with his egg, and the snow covers him. The weather by
  itself seldom does that to a full colony. Driving it against the shore can.
- The floe is 200 meters square. A huddle that's blown to its edge goes along the shore.
- The glow between the birds is their warmth, drawn as if it were light.

## The code
It's all in site/src.

| | |
|-|-|
| rules/ | The floe, a bird and the colony, with their claims. Start here |
| life/ | Wind, shelter, senses, steering and waves. winter.stet plays a turn |
| art/ | The camera, the light and every shader. painter.stet draws a frame |
| page/ | The pointer, the keys, the toolbar and the panels |
| world.stet, app.stet | A winter with its viewer, and the page that runs it |

The birds move on the CPU, 20 turns a second, and the blowing snow on the GPU. There are no images.

The page uses Stet's look, icons, dialog, tooltips, shortcuts and extra/gestures. It leaves
extra/zoomable, which scales a finished picture, since zooming here moves the camera. It leaves toasts
too, since its only notices have to stay until they're acted on.

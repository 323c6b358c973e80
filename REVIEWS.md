# Reviews

## 2027-01-09, of 6fc31f3

One small bug, and six things for the owner to decide. Places are in map units of 4 km.

### What was tried

All of it was on the built site in Chromium, except the search for coming fronts, which called the rules.

- 40 generated charts of up to 12 centers, at three hours each, in both units and hemispheres. The page's
  lines, labels, symbols, wind marks and pressures were compared with a separate model. No lines crossed,
  every line was a multiple, every symbol was downwind, and the wind went the right way round every center.
- About 5,000 random clicks, strokes and keys, some in the middle of a drag, with 131 reloads. Nothing
  panicked or mixed the units, and each reload gave the same chart and the same step for Undo.
- The coming front at some 100,000 places, on the examples and on simple charts, against the front's own look.
- Files that were empty, cut short or opened twice, odd names, two tabs, full storage, touch on a phone,
  fronts that meet in a T, and twelve long-named towns printed in inches on Letter and A4.

### Bug: a town is told that a stationary front is a cold, warm or occluded one

**Input.** Open this file, and read Ash's forecast at Now or at +7 h.

    {"country":{"name":"X","land":{"seed":1},"towns":[{"name":"Ash","at":{"x":546,"y":340}}]},
     "centers":{"all":[{"kind":"low","at":{"x":200,"y":390},"strength":30,"radius":300},
                       {"kind":"high","at":{"x":1000,"y":390},"strength":30,"radius":300}]},
     "fronts":[{"kind":"cold","points":[{"x":560,"y":390},{"x":583,"y":490}]}]}

**The right answer** is "Stationary front by +8 h". README.md says that of a front that creeps over a town
at under half a knot, and this one crosses at about 0.15 knots, while the wind blows along it. At all 25
hours its symbols are stationary, and its panel says "No wind crosses this front, so it's drawn as stationary."

**The page says** "Cold front by +8 h", and at +8 h, "Cold front by +11 h". With the kind "warm" or
"occluded", it names that kind. Of 117 places that this front creeps over, 113 are told "Cold front".

It's rare, since the town has to lie right in a stationary front's path. It was 6 of the 100,000 places
above, such as (198, 45) on Summer high, which gets "Warm front by +20 h".

### For the owner to decide

README.md gives 1 to 4 as decided, but each can hurt a user.

1. **A second tab can lose work for good.** With the page open in two tabs, press Clear the weather in one,
   and then Arrows in the other. Undo takes back Arrows, and is then off in both tabs, even after a reload.
   The weather can't be brought back, and nothing asked or warned. Should the steps pass between tabs?
2. **So can full storage.** With no room for the steps, press Clear the land and reload. The land and the
   towns are gone and Undo is off, with no notice at any point. Should the page say that no steps are kept?
3. **Scribbled fronts freeze the page.** On the first chart, scribble nine fronts that each cross the map
   about 20 times, as a child might, and go to +24 h at once. The page froze for 21 s, with no sign that it
   was working. Three scribbles took 3 s. Should it say so, or wait without freezing?
4. **A notice keeps the old unit.** Shrink a 972 hPa low by drawing another beside it, and press Inches at
   once. The notice still says "The 972 hPa low has shrunk" for its few seconds, though the ticket wants
   every pressure in inches, notices included.
5. **Two drags of a slider are one step for Undo.** On the first chart, drag the deep low's Strength from
   977 to 966 hPa, let go, press Play, go back to Now, and drag it to 999. One Undo gives 977, and no step
   has 966. The code means this, but an earlier ticket says "One press of Undo never takes back more than
   one change." Should letting go end a step?
6. **A center by the edge loses its figure.** A low at (300, 775) shows no pressure at all, and a high at
   (1195, 300) has its figure cut off at "30.5". Should the figure move to stay on the map, as a town's name does?

Two other gaps in README.md were as it describes, and the owner has accepted both. A weak low beside a deep
one has its own wind only close in. On the examples, a front ended the next hour behind 5 of its 1,974
moving symbols, by under 5 units.

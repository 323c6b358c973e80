# Reviews

## 2027-01-09, of 6fc31f3

One small bug, and six things for the owner to decide. Places are in map units of 4 km.

### What was tried

All of it was on the built site in Chromium, except the search for coming fronts, which called the rules.

- 40 generated charts of up to 12 centers, at three hours each, in both units and hemispheres. The page's
  lines, labels, symbols, wind marks and pressures were compared with a separate model. No lines crossed,
  every line was a multiple, every symbol was downwind, and the wind went the right way round every center.
- About 5,000 random clicks, strokes and keys, some in the middle of a drag, with 131 reloads. Nothing
  panicked or mixed the units, and each reload gave the same chart and the same step for Undo.
- The coming front at some 100,000 places, on the examples and on simple charts, against the front's own look.
- Files that were empty, cut short or opened twice, odd names, two tabs, full storage, touch on a phone,
  fronts that meet in a T, and twelve long-named towns printed in inches on Letter and A4.

### Bug: a town is told that a stationary front is a cold, warm or occluded one

**Input.** Open this file, and read Ash's forecast at Now or at +7 h.

    {"country":{"name":"X","land":{"seed":1},"towns":[{"name":"Ash","at":{"x":546,"y":340}}]},
     "centers":{"all":[{"kind":"low","at":{"x":200,"y":390},"strength":30,"radius":300},
                       {"kind":"high","at":{"x":1000,"y":390},"strength":30,"radius":300}]},
     "fronts":[{"kind":"cold","points":[{"x":560,"y":390},{"x":583,"y":490}]}]}

**The right answer** is "Stationary front by +8 h". README.md says that of a front that creeps over a town
at under half a knot, and this one crosses at about 0.15 knots, while the wind blows along it. At all 25
hours its symbols are stationary, and its panel says "No wind crosses this front, so it's drawn as stationary."

**The page says** "Cold front by +8 h", and at +8 h, "Cold front by +11 h". With the kind "warm" or
"occluded", it names that kind. Of 117 places that this front creeps over, 113 are told "Cold front".

It's rare, since the town has to lie right in a stationary front's path. It was 6 of the 100,000 places
above, such as (198, 45) on Summer high, which gets "Warm front by +20 h".

### For the owner to decide

README.md gives 1 to 4 as decided, but each can hurt a user.

1. **A second tab can lose work for good.** With the page open in two tabs, press Clear the weather in one,
   and then Arrows in the other. Undo takes back Arrows, and is then off in both tabs, even after a reload.
   The weather can't be brought back, and nothing asked or warned. Should the steps pass between tabs?
2. **So can full storage.** With no room for the steps, press Clear the land and reload. The land and the
   towns are gone and Undo is off, with no notice at any point. Should the page say that no steps are kept?
3. **Scribbled fronts freeze the page.** On the first chart, scribble nine fronts that each cross the map
   about 20 times, as a child might, and go to +24 h at once. The page froze for 21 s, with no sign that it
   was working. Three scribbles took 3 s. Should it say so, or wait without freezing?
4. **A notice keeps the old unit.** Shrink a 972 hPa low by drawing another beside it, and press Inches at
   once. The notice still says "The 972 hPa low has shrunk" for its few seconds, though the ticket wants
   every pressure in inches, notices included.
5. **Two drags of a slider are one step for Undo.** On the first chart, drag the deep low's Strength from
   977 to 966 hPa, let go, press Play, go back to Now, and drag it to 999. One Undo gives 977, and no step
   has 966. The code means this, but an earlier ticket says "One press of Undo never takes back more than
   one change." Should letting go end a step?
6. **A center by the edge loses its figure.** A low at (300, 775) shows no pressure at all, and a high at
   (1195, 300) has its figure cut off at "30.5". Should the figure move to stay on the map, as a town's name does?

Two other gaps in README.md were as it describes, and the owner has accepted both. A weak low beside a deep
one has its own wind only close in. On the examples, a front ended the next hour behind 5 of its 1,974
moving symbols, by under 5 units.

## 2027-01-09, second review, of 734d867

Three more bugs, of which two are small, and three more things for the owner to decide. The code is as the
review above found it, so its bug and questions stand.

### What was tried

All of it was on the built site in Chromium, except the search of skies, which called the rules. Phones and
high contrast were Chromium's emulation, and no real device was used.

- Taps on highs at eleven sizes of phone screen, comparing the saved chart before and after.
- Real key presses: just after loading, after the focused button goes or is turned off, behind a dialog,
  in a menu, in a name, and with a Japanese input method. A low and its track were made by keys alone.
- Eleven odd names, saved to disk and opened again, and eight of them undone after a reload. A file with
  a byte order mark and CRLF. Storage that's blocked, a kept chart that's cut short, and no worker.
- 24 loops against their known ovals, and coasts that cross themselves, have no width or run off the map.
  A stroke of 3,000 points. Fronts that cross or form a ring, at +24 h. Whole flights, also in a calm.
- Changes while the worker is busy. The towns' fronts came about 2 s after the last of 15 nudges on a full chart.
- Printing in dark mode, with the browser's headers, and with its font size up to 32 px. Each was one page.
- The sky against the coming front, at 7,575 places and hours on the examples.

### Bug 1: on a phone, tapping a high or a low can remove it, or change it

**Input.** Open the first chart on a touch screen of 360 × 600 or 320 × 568 CSS pixels, scrolled to the top.
Tap the H marked 1031 once, which is at (279, 338) on the first screen, and (247, 319) on the second.
To script it, use `Input.dispatchTouchEvent`. A mouse doesn't show it, and `Input.synthesizeTapGesture` made
no clicks at all here, even on the toolbar.

**The right answer** is that the high is selected, and the chart is unchanged, as with a mouse. README.md
says to click one to get the controls that change or remove it.

**The page** removes the high and its track, and saves that, with no notice. Its controls come up under the
finger, and the same tap presses Remove. Undo brings it back.

Elsewhere the tap sets a slider, which is easier to miss. These have one round 1031 hPa high of radius 210,
which is 1,680 km across:

| Screen | The high's place | After one tap on it |
|-|-|-|
| 375 × 667 or 390 × 664 | (1020, 750) | It's gone |
| 360 × 640 or 375 × 629 | (1020, 680) | It's gone |
| 360 × 560 | (300, 750) | It's 1037 hPa |
| 360 × 560 | (850, 750) | It's 984 km across |

It happened on all seven upright screens up to 667 pixels tall, and not at 412 × 780 or on two sideways ones.

### Bug 2: a right-to-left name splits its town's pressure from the unit

**Input.** Name a town القاهرة or חיפה, and read its heading under the map.

**The right answer** is the name, and beside it "1002 hPa", as for any other town.

**The page** shows, from left to right, "1002", the name, and then "hPa". It's the same in inches. With the
print styles it's right.

### Bug 3: a town's name in capitals is cut off by the map's edge

**Input.** Put a town named MOUNT WOMBAT at (1150, 450), or NEWCASTLE UPON TYNE at (20, 100).

**The right answer** is the whole name. The page moves a name inward so that it stays on the map, as it
does for Wolverhampton at (1190, 300).

**The page** shows "MOUNT WOMBA" and "EWCASTLE UPON TYNE", and the first is cut with the print styles too.
The forecast under the map has the whole name.

### For the owner to decide

1. **A dark high-contrast theme hides the chart at sea.** With forced colors, the sea turns black while the
   pressure lines, their labels and the scale stay dark blue, and can hardly be seen. The chosen tool's
   label is black on black. Ordinary dark mode is fine. Should the map keep its own colors there?
2. **On a phone held sideways, a swipe to scroll draws instead.** At 844 × 390 the map is taller than the
   screen, with 27 pixels beside it, and every setting is below it. A swipe up added a 991 hPa low, and
   didn't scroll. Should the map fit the screen's height?
3. **A town can get the sky from behind a front that's still to come.** On Summer high, a town at (231, 114)
   reads "Mild and misty" and "Warm front by +1 h". Ahead of a warm front it's otherwise "Steady rain".
   That, or "Colder, and clearing" before a cold front, was 27 of the 7,575. README.md calls the forecasts
   rules of thumb. Should the two sentences always agree?

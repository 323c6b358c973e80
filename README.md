# Sketch a Weather Map

This page is for a teacher or a storyteller who wants a convincing weather chart of an invented country.
You circle highs and lows and draw fronts, and it fills in the pressure lines, the wind and a forecast for
each town. It lets picnic balloons ride the wind, plays the weather on for 24 hours, and prints any of them.

It's written in Stet, whose web pages are experimental, and it has only been tried in Chromium. Its main
rules are [proved, and the rest are tested](#whats-proved-and-whats-only-tested).

## Make and print a chart

With Stet and Node 22.15 or later installed, run this in the project's folder:

    stet run --watch

Open http://127.0.0.1:8080. On a first visit, it shows a winter storm over a country called Rookoria.

1. Press **Clear the weather**, in the side panel. Just the land and its towns are left, in a calm.
2. The **Low** tool is already chosen, so click the middle of the map. A red L marked 988 appears, inside
   rings of pressure labeled from 992 to 1012.
3. Choose **Front**, and drag a line from west to east, right through the L. It gets blue triangles on its
   western half and red bumps on its eastern, and the pressure lines kink where they meet it. The panel says
   "The wind pushes the cold front south, and the warm front north."
4. Press **Southern**. The wind turns round, and the triangles and bumps change sides.
5. Move the slider under the map to **+6 h**. The front swings clockwise round the low, and the title reads
   "The weather over Rookoria at +6 h".
6. Press **Print**. The browser offers one landscape page, with the map, its key and six towns' forecasts.

## How it behaves

### Drawing

- **Low** and **High** take a loop. Its size sets the strength, and its shape sets the oval.
- **Front** takes a line.
- **Balloon** lets one go where you click. It flies for four days, at four hours to the second.
- **Land** takes the outline of a coast. One that's too small or thin to survive the coast's roughness
  becomes a round islet.
- **Town** places a town for you to name. You can also have a whole country invented. "Clear the land" takes
  the towns too.
- **Move** drags a high, a low, a front, a town or an arrow's tip. Click one to change or remove it.

Selecting something never changes the chart, and a tap does just what a click does. A finger may slip by up
to 12 pixels, and a mouse by 3, before a press counts as a drag or a stroke. Press `?` for the keys. On the
map, Space lowers and lifts the pen, and the arrows draw with it.

The map is 4,800 km wide. It holds 12 highs and lows, 12 fronts, 12 towns and 24 outlines of land. Towns are
painted over the balloons, and over an H or an L too.

### Highs and lows

**Tracks.** Select a center, which is a high or a low, and press "Pick its place at +24 h", or P. Then click
the map, or use the arrows and Enter. A slider gives its strength then, and the × beside each takes it away.
The center goes straight and steadily. Its place is rounded to 4 km, and its pressure to whole hPa, halves up.

**Spacing.** Any two centers stay at least 360 km apart at every whole hour. A change that would bring them
closer is refused, and so is such a file. The notice gives the first hour of the clash, unless that's Now.
A drag stops a center short. So do the arrow keys, which give a notice if the clash is at a later hour. An
arrow's tip that's let go where it would clash goes back, with a notice.

**Size.** Two highs, or two lows, limit each other's size, so that a weak one isn't swallowed: neither's loop
reaches further from its middle than 0.6 of the distance between them. The panel gives the real size, which
the weather is drawn with, as the width of a circle that's as large as the loop, to the nearest km. The slider
sets the size that's asked for, which is what's saved, and which comes back once there's room. Until then
the panel gives that too, and names the nearest neighbor that holds the center, or on a tie the first drawn.
Drawing a center gives one notice if others lose over a fifth of the size that they had. Moving one, or
changing its kind, gives none.

**Wind.** Switching hemispheres reverses the circulation round every center. Friction turns the wind 14°
toward low pressure, so balloons spiral into lows and out of highs. A center's own wind reaches as far as
its loop, or halfway to a neighbor, or a quarter of the way to a stronger one of its own kind. So the nearest
barbs to a weak low that's crowded by deep ones can go round those, and not round it. The panel warns of that
when a quarter of the way to a stronger one is less than half of the center's Size, even if another neighbor
cuts its wind shorter still. It names the nearest stronger one.

**Letters.** A letter is always at its center's true place, even if the map's edge cuts it. Its figure slides
in from the sides, and goes above the letter by the south edge. There it can cover part of a line's label.

### Fronts and forecasts

A front's symbols go on the side toward which the wind moves it. Where under half a knot of wind crosses it,
it's drawn as stationary. Over the day it goes the way that the changing wind blows, and as fast, up to
20 knots. It keeps its kind and its cold side, and fronts that join stay joined. Where the wind turns before
the next hour, or slides a bend along the front, a short stretch can end that hour a little behind its symbol.

On Auto, a front is cold where the wind brings the cold air forward, and warm elsewhere. The cold air is on
the side toward the pole, or on the west if one end is due north of the other. If the ends meet, the side is
arbitrary. The side never depends on which end you began at.

A town's forecast names the next front to pass over it after the hour shown, and the first whole hour by
which it has. On a tie, it names the first drawn. A front that's stationary as it creeps over the town is
announced as that, however fast it slides along itself. One that's drawn exactly through a town is there
already, and isn't coming to it. A clear sky is called windy from 28 knots up, and settled below that.

### Pressure lines and units

Normal pressure is 1013 hPa. Pressure lines never cross, and their labels are exact multiples of the chosen
interval. A line with no room for a label has none, and the tiniest rings are left out. Crowded lines aren't
thinned. Between a deep low and a strong high that are close together, the ink of lines 2 hPa apart runs
together, and a label's gap cuts its neighbors too. For fewer lines, pick a wider interval.

"Pressure in" picks hPa or inches of mercury, for the page and for paper. An inch is 33.8639 hPa, and inches
are rounded to the nearest hundredth. A town's pressure, and the pointer's, is converted from the exact
pressure there. The unit never changes the weather, but in inches the lines are drawn afresh, at multiples of
0.06, 0.12, 0.15, 0.24 or 0.30 inHg. As with a new interval, the labels move, and wind marks make way for them.
A notice that's already showing keeps its old unit for its few seconds.

The unit is part of the chart, and the first chart's is hPa. Examples, "Clear the weather" and a new country
keep it.

### The hour

The slider under the map picks any whole hour from Now to +24 h. Play runs on to +24 h, at the balloons'
pace, and picking an hour stops it. Lines, winds, fronts, sizes, forecasts, balloons and Print all go by the
hour shown, whose weather is the same however it's reached. Undo, examples and files leave the hour as it is.

Drawing and dragging belong to Now, and trying either at a later hour only goes back there. The arrow keys
count as dragging, and picking a place at +24 h goes back to Now first. At a later hour, a click still selects
what's shown, and the Strength slider still sets the strength at Now.

### Waiting

A worker goes through the day after each change to the weather, and the coming fronts show once it's done.
That takes about 0.1 s on the examples, and about 2 s with 12 centers and 12 long fronts. With every front as
long as it can be, it takes 15 s to over a minute, and a file of zigzags far beyond the map can take longer.
In a browser that has no worker, the page does the work, and answers between one hour and the next.

An hour that's reckoned to take under 0.4 s on a laptop is worked out at once. If a slower hour or Print has
to wait, the page says that it's working, and goes on answering. Meanwhile the map, its title and its
forecasts all stay at the hour that they had, or go to Now if the weather is changed. Play waits for each
hour. Print waits for the whole day, and then prints whichever chart and hour were asked for last.

Two things do hold up the page. **Printing from the browser's own menu, or with its keys,** holds it until the
day is worked out. Drawing an hour of 12 scribbled fronts holds it for one or two seconds.

### Printing

A chart prints on one landscape page of Letter or A4, whatever dialog, menu or notice is open. The map shrinks
to leave room for the forecasts. A town's name is cut off there after five lines, which is enough for 24 of
the widest Latin letters.

### Saving and Undo

The browser keeps the chart, and all its tabs share it. You can also save it to a file, and open one of up to
1,000,000 bytes. The hour and the balloons aren't saved, and aren't steps for Undo. The page says so if the
chart that was kept can't be read.

Nothing asks before it replaces work, since Undo gives back exactly the chart that was there. Each change is
one step, including a change of unit, but changes in a row with one slider, one name or the arrow keys are
one step together. An open page has up to 200 steps. The latest 20 are shared by all tabs, and outlast a
reload, a closed browser, a crash or another tab's change. Redo doesn't, and a file holds no steps.

A tab that has missed another's save drops its own next change, shows the newer chart, and says so. Its Undo
takes back the other tab's latest step.

The chart comes before its steps. If storage is short, fewer are kept, or none. If they're damaged, or led to
some other chart, the chart opens with Undo off. The page doesn't mention either.

### Charts from earlier versions

They open with the weather that they had, and in hPa if they have no unit. A version that has no inches opens
any chart in hPa. Some earlier versions kept the chart in another part of the browser's storage. It's read
from there until it's first changed, so going back to such a version shows the chart as it was then.

### What the sketch leaves out

This isn't a model of the atmosphere, and the forecasts are rules of thumb. No jet stream steers the centers,
their tracks never curve, and none forms, merges or dies away. Each keeps its shape, and the size that was
asked for. Nothing comes in from beyond the map. There's no temperature or moisture, and no day and night.
Land, sea and hills make no difference.

Fronts never form, weaken or break, and a cold front that catches a warm one doesn't occlude. Real ones often
go faster, so here a fast low leaves its fronts behind, and one that's drawn through a small, deep center
still winds round it. And there's no doubt in it: "by +8 h" is what this chart does, not what the sky would.

## Known limits

Places are in the map's units of 4 km, from its northwest corner, as in a saved file.

- On screen, a town's name in Arabic or Hebrew comes between its pressure and the unit. Name a town القاهرة.
- A town's name in capitals can lose a letter at the map's edge, as MOUNT WOMBAT does at (1150, 450). Its
  forecast has the whole name.
- A dark high-contrast theme makes the pressure lines, their labels and the scale hard to see at sea. Open any
  chart with dark forced colors.
- On a phone that's held sideways, as at 844 × 390 pixels, the map fills the screen, so a swipe that's meant
  to scroll draws instead.
- Rarely, a town has the sky from behind a front that's still coming to it. On Summer high, one at (231, 114)
  reads both "Mild and misty" and "Warm front by +1 h".
- Two drags in a row of one slider are one step for Undo. Drag the 977 hPa low's Strength to 966, let go, and
  drag it to 999. One Undo gives 977.
- Work can be lost when there's no room for its step. With storage nearly full, press "Clear the land" and
  reload. The land is gone, and Undo is off.

## What's proved, and what's only tested

The proofs are about the weather that's worked out. **None says what the page draws or writes.** That's only
tested, by reading the map back, even in the middle of a drag or at a later hour.

**Pressure lines**
- It's **proved**, for any pressures, that no line touches another, and that none crosses or touches itself,
  except to close a ring. The proof takes a line to have no width. It's proved in either unit that every
  line's value is a multiple of the interval, and that every label sits on a line and has that line's value.
- It's **only tested** that the lines are complete, lie where the pressure has their value, and kink at
  fronts, and that they get labels at all, written along them and clear of other things.

**Units**
- It's **proved** that a center's pressure and the interval are given to the nearest hundredth of an inch,
  and that choosing a unit changes nothing else that's saved.
- It's **only tested** that a town's pressure and the pointer's are rounded right, and that the page shows the
  same centers, winds, fronts and forecasts in either unit.

**The wind**
- It's **proved** that the wind has the higher pressure on its right in the north and on its left in the
  south, and leans toward the lower in both. For the same pressures, switching hemispheres exactly reverses
  the wind along each pressure line. That covers only Now, since later the fronts have gone different ways.
  The wind goes round a center, one way in the north and the other in the south, wherever the pressure rises
  within 75° of straight away from a low, or of straight toward a high. A barb's feathers add up to within
  2 knots of the speed that it's given.
- It's **only tested** that the wind goes round a center as far as its own wind reaches, that the way the
  pressure rises is found correctly, that every H is a true peak and every L a true pit, and that wind marks
  and balloons go by this wind.

**A front's symbols**
- It's **proved** that every symbol stands square on its front. It's stationary just where under half a knot
  crosses, and elsewhere it's on the side that the wind there blows toward, with triangles for a cold front
  and bumps for a warm one. A front has the same line and symbols with its points in reverse order.
- It's **only tested** that the line is smoothed, that the symbols are well spaced, and which side is cold.

**A front's movement**
- It's **proved** that a front's velocity is the wind's own, up to its top speed. So at a symbol's own place
  and hour, it's toward that symbol's side, or too slow to count if that's stationary. It's also proved that a
  front keeps its kind and its cold side.
- It's **only tested** that the front really moves by this, even for one hour, and stays smooth and joined.

**Tracks and spacing**
- It's **proved** that a center's place and pressure change steadily, rounded halves up, and that centers keep
  their distance at every whole hour. A center can be added or changed just when there's room for it, and the
  hour that's found for a clash is the first. A chart from a file or from storage is checked as it's opened.

**Sizes**
- It's **proved** that a center is found to be held just when a neighbor of its kind is close enough, and
  that the nearest is named. A neighbor that's found to take over its wind is of its kind, and stronger.
- It's **only tested** that the Size shown is the size that the weather is drawn with, and when the warning
  and the notice of shrinking are given.

**Later hours**
- It's **proved** that the same weather at Now gives the same at every hour, however much of the day is worked
  out at a time, and whether or not a worker did it.
- It's **only tested** that the page starts again whenever the weather changes, that Play, stepping back and
  a file all give the same hour, and that the sheet shows one chart at one hour, even during a wait.

**Forecasts**
- It's **proved** that the front that's named is the first, of those that were found to pass, and that a clear
  sky is called windy or settled by the wind that it's given.
- It's **only tested** when a front passes over a town, and what kind it is then, and so is the rest of a
  forecast.

**Everything else is only tested.** That includes Undo, tabs, saving, charts from earlier versions, waiting,
printing, selecting and tapping, the reading of strokes, balloons, coasts, and figures by the map's edge.

## The code

    stet prove              # proves the claims
    stet test               # runs the tests
    stet test --scripts     # also runs the scripts in test/, which drive the built site in Chromium
    stet release            # writes the site to site/dist

- **site/src/rules** has plain functions, with their claims and tests. Begin with pressure.stet, wind.stet and
  symbols.stet. The lines come from grid.stet and contours.stet, and no_crossing.stet is their proof. day.stet
  has the later hours, with drift.stet to move the fronts and coming.stet to find them for the towns.
  gestures.stet tells a click from a drag, and sketch.stet reads a stroke's shape. unchanged.tests holds the
  weather of three crowded charts, since a change to the model would redraw every saved one.
- **site/src/state** has what the page remembers. pen.stet follows the pointer and the keys, and strokes.stet
  adds what they draw. document.stet edits the chart, and kept_chart.stet saves it and keeps up with other
  tabs. timeline.stet has the hour that's picked, today.stet works out the day, and shown.stet chooses the
  hour that's shown. analysis.stet has what follows from its weather, and printing.stet readies it for paper.
- **site/src/views** draws it all.
- **site/src** has the page tests, whose shared steps are in driving.tests, and whose sample weather is in
  rules/samples.tests. faithful.tests compares the whole map with the rules, and undoing.tests compares Undo
  with a plain list of charts, in one tab and in three.
- **test/** has what needs a real browser. one_page.mjs counts the pages of Chromium's PDF, and undo.mjs closes
  the browser, uses two tabs and fills its storage. crash.mjs kills it just after a change, and scribbles.mjs
  checks that no control holds up the page on nine scribbled fronts.

slow/scribbles.mjs waits out those scribbles' whole day. It takes a few minutes, so run it by hand:

    stet build
    SITE=site/tmp/site node slow/scribbles.mjs

The page uses Stet's look, icons, menus, dialog, toasts, tooltips, shortcuts, file button and undo. It leaves
out extra/zoomable and extra/gestures, since they take a drag for panning and here a drag draws. The browser's
own pinch zoom still works. It leaves out extra/data_table too, since the forecasts are a few sentences on the
printed sheet, with nothing to sort or filter. That the page is working isn't a toast, since it has to stay
for just as long as the wait does.

# Sketch a Weather Map

Circle highs and lows and draw fronts over an invented country, and the page fills in the rest of a
weather chart: pressure lines, wind marks, a forecast for each town, and picnic balloons that ride
the wind. It plays the weather on for 24 hours, and prints any of them on one landscape page, whatever
dialog, menu or notice is open.

It's written in Stet, whose web pages are experimental. It has only been tried in Chromium.

    stet run --watch    # serves it at http://127.0.0.1:8080, and needs Node 22.15 or later
    stet test           # runs the tests, and with --scripts drives the built site in Chromium
    stet prove          # proves the claims
    stet release        # writes the site to site/dist

## Using it

- **Low, High.** Draw a loop. Its size sets the strength, and its shape sets the oval.
- **Front.** Draw a line. On Auto, the cold air is on the side toward the pole, and the front is cold
  where the wind brings that air forward and warm elsewhere. Try one right through a low.
- **Balloon.** Click to let one go. It flies for four days, at four hours to the second.
- **Land, Town.** Outline your own coasts and name your own towns, or have a country invented.
- **Move.** Drag a high, a low, a front, a town or an arrow's tip, or click one to change or remove it.

The chart is kept in the browser, along with the latest 20 steps for Undo. All its tabs share both, and the
chart can be saved to a file.
Press `?` for the keys. On the map, Space lowers and lifts the pen, and the arrows draw with it.

## The next 24 hours

- **The hour.** The slider under the map picks any whole hour from Now to +24 h, and Play runs on to
  +24 h, at four hours to the second. Lines, winds, fronts, sizes, forecasts, balloons and Print all go
  by the hour shown. It isn't saved, and isn't a step for Undo. Drawing and dragging belong to Now, and
  trying either at a later hour only goes back there.
- **Waiting.** A crowded chart's later hours take a while. The page then says that it's working, and goes on
  answering. Meanwhile the map, its title and its forecasts stay at the hour that they had, or go to Now if
  the weather is changed. Play waits for each hour. Print waits for the whole day, and then prints whichever
  chart and hour were asked for last. **Printing from the browser's own menu, or with its keys, can't wait
  like that,** and holds up the page until the day is worked out.
- **Tracks.** Select a high or a low, and press "Pick its place at +24 h", or P. Then click the map, or
  use the arrows and Enter. A slider gives its strength then, and the × beside each takes it away. It
  goes straight and steadily, and its place and pressure are rounded to whole units and hPa, halves up.
  A change that would bring two centers under 360 km apart at some hour is refused, and so is such a file.
- **Fronts** go the way that the changing wind blows, and as fast, up to 20 knots. Each keeps its kind
  and its cold side, and those that join stay joined.
- **Towns** name the next front to pass over them, and the first whole hour by which it has.

**What this sketch of a forecast leaves out.** The centers go where you send them: no jet stream steers
them, their tracks never curve, and none forms, merges or dies away. A center keeps its shape, and the
size that was asked for. Nothing comes in from beyond the map. There's no temperature or moisture, no
day and night, and land and sea make no difference. Fronts never form, weaken or break, and a cold front
that catches a warm one doesn't occlude. Real ones often go faster than 20 knots, so a fast low leaves
its fronts behind here, and one that's drawn through a small, deep center still winds round it. And
there's no doubt in it: "by +8 h" is what this chart does, and not what the sky would.

## Inches of mercury

- **The unit.** "Pressure in" picks hPa or inches, and an inch is 33.8639 hPa. Every pressure on the page
  and on paper is then in that unit, with inches rounded to the nearest hundredth. A town's, and the
  pointer's, is converted from the exact pressure there. The unit never changes the weather.
- **Pressure lines** are drawn afresh, at exact multiples of 0.06, 0.12, 0.15, 0.24 or 0.30 inHg, which are
  the five intervals to the nearest hundredth. Lines that stayed put would read 29.53, 29.65 and 29.77,
  which aren't multiples of 0.12. As with a new interval, the labels move, and wind marks make way for them.
- **It's part of the chart,** and changing it is one step for Undo. The first chart is in hPa, and so is any
  that was saved before there was a choice. Examples, Clear the weather and a new country keep the unit.

## The rules that it keeps

The proofs are about the weather that's worked out, and none says what the page draws or writes. That's
only tested, by reading the map back, even in the middle of a drag or at a later hour.

**Pressure lines never cross.** It's proved, for any pressures, that no line touches another, and that no
line crosses or touches itself, except to close a ring. The proof takes a line to have no width, so the ink
of crowded lines can still run together. That the lines are complete, and lie where the pressure has their
value, is only tested.

**Labels are exact multiples of the interval.** It's proved in either unit that every line's value is such a
multiple, and that every label sits on a line and has that line's value. That lines get labels at all,
written along them and clear of other things, is only tested.

**Inches are the nearest hundredth.** That's proved for a center's pressure and for the interval. For a
town's pressure and the pointer's, it's only tested.

**The unit never changes the weather.** It's proved that choosing one changes nothing else that's saved.
That the page then shows the same centers, winds, fronts and forecasts is only tested. The pressure lines
do move, as "Inches of mercury" explains.

**A front's symbols go on the side toward which the wind moves it.** It's proved that every symbol stands
square on its front, on the side that the wind there blows toward. A symbol is proved to be stationary just
where that wind crosses at under half a knot. Elsewhere, cold fronts are proved to get triangles, and warm
ones bumps. It's also proved that a front is the same with its points in reverse order. Smoothing the line,
the number and spacing of its symbols, and which side has the cold air are only tested.

**A front moves only toward its symbols.** What's proved is the speed and direction that a wind gives a
front: the wind's own, up to 20 knots. So at a symbol's own place and hour, the direction is toward its
side, and a stationary one is crossed at under half a knot. That the front really moves by this, even for
one hour, is only tested, and so is that fronts stay smooth and joined. It's proved that a front keeps its
kind and its cold side as it moves. Where the wind turns before the next hour, or slides a bend along the
front, a short stretch can end that hour a little behind its symbol.

**An hour's weather is the same however it's reached.** It's proved that the same weather at Now gives the
same at every hour, however much of the day is worked out at a time, and whether or not a worker did it. That
the page starts again whenever the weather changes is only tested, and so are Play, stepping back and going
by way of a file.

**The map, its title and its forecasts belong to one chart at one hour, even during a wait.** This is only
tested, by picking hours, switching hemispheres and undoing at random. test/scribbles.mjs checks that no
control holds up the page on nine scribbles, and slow/scribbles.mjs, which is run by hand, waits out their day.

**Highs and lows keep to their tracks, and stay 360 km apart at every hour.** It's proved that a center's
place and pressure change steadily from those at Now, rounded halves up, and that no two centers are under
360 km apart at any whole hour. A chart from a file or from storage is checked for this as it's opened.
It's proved that a center can be added or changed just when there's room for it, and that the hour found
for a clash is the first.

**A town names the next front.** Finding when a front passes over a town, and what kind it is then, is only
tested, against the symbols that it has there. Only the choice among those found is proved: it's the first
after the hour shown, and on a tie the first drawn.

**Switching hemispheres reverses the circulation round every high and low.** It's proved that the wind has
the higher pressure on its right in the north and on its left in the south, and leans toward the lower in
both. For the same pressures, switching is proved to exactly reverse the wind along each pressure line. So
it's exact only at Now: later, the fronts have gone different ways, and the pressures near them differ.

The wind is proved to go round a center, one way in the north and the other in the south, wherever the
pressure rises within 75° of straight away from a low, or of straight toward a high. That this holds as far
as each center's own wind reaches (see below) is only tested, on crowded and extreme charts. So are finding
which way the pressure rises, that every H is a true peak and every L a true pit, and that wind marks and
balloons go by this wind.

**A center's Size is the size that its weather is drawn with.** This is only tested, by rebuilding the
pressure from the sizes that the page shows. It's proved that a center is said to be held below its size
just when a neighbor of its kind is close enough, and that the nearest is named. It's proved that a neighbor
that's said to take over its wind is of its kind, and stronger. When that warning is given, and the notice
of shrinking, are only tested.

**Undo gives back exactly the chart that was there, in any tab, with or without a reload.** Changes in a row
with one slider, one name or the arrow keys count as one step. This is only tested: every kind of change is
mixed with Undo, Redo and reloads, in one tab and in three, and compared with a list of the charts so far.
test/undo.mjs closes and opens Chromium, has two tabs take turns, and fills its storage.

**Selecting something never changes the chart, and a tap does just what a click does.** This is only tested,
with each kind of mark, by mouse, finger and keys, on four sizes of screen. A finger may slip by up to 12 pixels,
and a mouse by 3, before a press counts as a drag or a stroke.

**A saved chart keeps its weather in a new version of the page.** This is only tested, on the lines, winds
and fronts of three crowded charts.

It's also proved that a barb's feathers add up to within 2 knots of the speed that it's given, and that a
clear sky is called windy from 28 knots up, and settled below that.

The kinks at fronts, the reading of strokes, balloons, coasts, the rest of the forecasts, that a figure is whole
by the edge, saving and printing are only tested. test/one_page.mjs presses Print, and counts the pages of
Chromium's PDF on Letter and A4. It also checks that the page is the same with a dialog, a menu or a notice open,
and prints at +6 h in each unit.
test/crash.mjs kills Chromium just after a change, and finds the change and its step when it starts again.

## What was decided

- The map is 4,800 km wide, and normal pressure is 1013 hPa. This is a sketch, and not a model of the
  atmosphere: hills don't affect the wind, and the forecasts are rules of thumb.
- A clash at Now has the notice that it always had, which gives no hour. The arrow keys stop a center
  short as a drag does, and give a notice if the clash is at a later hour. An arrow's tip that's let go
  where it would clash goes back, with a notice.
- At a later hour, a click still selects what's shown there. The arrow keys count as dragging, and
  picking a place at +24 h goes back to Now first. The Strength slider always sets the strength at Now.
  Picking an hour stops Play. Undo, examples and files leave the hour as it is.
- A front that creeps over a town, with under half a knot of wind across it there, is "Stationary front by
  +8 h", however fast it slides along itself. One that's drawn exactly through a town is there already, and
  isn't coming to it.
- The coming fronts are worked out in a worker, and show a moment after each change to the weather.
  The page only says that it's working if an hour or Print is waiting. A whole day takes about 0.1 s on the
  examples, and about 2 s with 12 centers and 12 long fronts. With every front as long as it can be, it takes
  15 s to over a minute, and a file of zigzags far beyond the map can take longer still.
- An hour that's reckoned to take under 0.4 s on a laptop is worked out at once, and isn't waited for. Drawing
  is always done by the page itself, and takes one or two seconds for an hour of 12 scribbled fronts. In a
  browser that has no worker, the page answers between one hour's work and the next.
- A notice that's already showing when the unit changes keeps its words for its few seconds.
- A chart in hPa is saved just as it was before there were inches. An earlier version would open one that's
  in inches in hPa.
- A center's letter is always at its true place, even if the map's edge cuts it. Its figure slides in from the
  sides, and goes above the letter by the south edge. There it can cover part of a pressure line's label.
- Towns are painted over the balloons, and so over an H or an L too.
- Friction turns the wind 14° toward low pressure, so balloons spiral into lows and out of highs.
- A weak center may stay beside a strong one of its kind, as close as any two centers, which is 360 km.
  Two highs, or two lows, limit each other's size, so that the weak one isn't swallowed: neither's loop
  reaches further from its middle than 0.6 of the distance between them. The spacing and the pressure
  model stay as they are, so that every saved chart keeps its weather.
- Size gives the real size, to the nearest km, as the width of a circle that's as large as the loop.
  The slider sets the size that's asked for, which is what's saved, and which comes back once there's
  room. Until then the panel gives it, and names the nearest neighbor that holds the center, or on a tie
  the first drawn. Drawing a center gives one notice if others lose over a fifth of the size that they
  had. Moving one, or changing its kind, gives none.
- A center's own wind reaches as far as its loop, or halfway to a neighbor, or a quarter of the way to
  a stronger one of its own kind. Beyond that the neighbors may take over. So the nearest barbs to a
  weak low that's crowded by deep ones can go round those, and not round it. The panel warns of that
  when a quarter of the way to a stronger one is less than half of the center's Size, even if another
  neighbor cuts its wind shorter still. It names the nearest stronger one.
- If one end of a front is due north of the other, neither side is toward the pole, and the cold air is
  on the west. If its ends meet, the side is arbitrary, but the same whichever way it was drawn.
- On paper, the map shrinks to leave room for the forecasts. A town's name is cut off there after five
  lines, which is enough for 24 of the widest Latin letters.
- Crowded pressure lines aren't thinned. Between a deep low and a strong high that are close together,
  lines 2 hPa apart don't cross, but their ink runs together, and a label's gap cuts its neighbors too.
  For fewer lines, pick a wider interval.
- Rings of pressure line that are only a few grid squares round are left out. A line with no room for
  a label has none.
- An outline that's too small or thin to survive the coast's roughness becomes a round islet.
- All of a browser's tabs share one chart. A tab that has missed another's save drops its own next
  change, shows the newer chart, and says so. Its Undo takes back the other tab's latest step. The page also
  says if the saved chart can't be read.
- Nothing asks before it replaces work, since Undo brings it back. An open page has up to 200 steps, and
  the latest 20 outlast a reload, a closed browser, a crash or another tab's change. Redo doesn't, and a
  file holds no steps. Clear the land takes the towns too.
- The chart comes before its steps. If storage is short, fewer are kept, or none. If they're damaged, or
  led to some other chart, the chart opens with Undo off. The page doesn't mention either.
- Earlier versions kept the chart in another storage area. It's read from there until it's first
  changed, so going back to such a version would show the chart as it was then.
- A chart holds 12 highs and lows, 12 fronts, 12 towns and 24 outlines of land. Balloons aren't saved.

## Known limits

REVIEWS.md has an input for each of these.

- On screen, a town's name in Arabic or Hebrew comes between its pressure and the unit.
- A town's name in capitals can lose a letter at the map's edge. Its forecast has the whole name.
- A dark high-contrast theme makes the pressure lines, their labels and the scale hard to see at sea.
- On a phone that's held sideways the map fills the screen, so a swipe that's meant to scroll draws instead.
- Rarely, a town has the sky from behind a front that's still coming to it.
- Two drags in a row of one slider are one step for Undo, and steps that there's no room to keep are dropped
  without a notice.

## The code

site/src/rules has the weather, as plain functions with their claims and tests. Begin with
pressure.stet, wind.stet and symbols.stet. The lines come from grid.stet and contours.stet, and
no_crossing.stet is their proof. day.stet has the later hours, with drift.stet to move the fronts and
coming.stet to find them for the towns. units.stet writes a pressure in hPa or inches. site/src/state has
what the page remembers, site/src/views draws it, and the page tests are in site/src.

It uses Stet's look, icons, menus, dialog, toasts, tooltips, shortcuts, file button and undo. It
leaves out extra/zoomable and extra/gestures, since they take a drag for panning and here a drag
draws. The browser's own pinch zoom still works. It leaves out extra/data_table too, since the
forecasts are a few sentences on the printed sheet, with nothing to sort or filter. That the page is working
isn't a toast, since it has to stay for just as long as the wait does.

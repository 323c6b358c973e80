# Sketch a Weather Map

Circle highs and lows and draw fronts over an invented country, and the page fills in the rest of a
weather chart: pressure lines, wind marks, a forecast for each town, and picnic balloons that ride
the wind. It prints on one landscape page.

It's written in Stet, whose web pages are experimental. It has only been tried in Chromium.

    stet run --watch    # serves it at http://127.0.0.1:8080, and needs Node 22.15 or later
    stet test           # runs the tests
    stet prove          # proves the claims
    stet release        # writes the site to site/dist

## Using it

- **Low, High.** Draw a loop. Its size sets the strength, and its shape sets the oval.
- **Front.** Draw a line. On Auto, the cold air is on the side toward the pole, and the front is cold
  where the wind brings that air forward and warm elsewhere. Try one right through a low.
- **Balloon.** Click to let one go. It flies for four days, at four hours to the second.
- **Land, Town.** Outline your own coasts and name your own towns, or have a country invented.
- **Move.** Drag a high, a low, a front or a town, or click one to change or remove it.

The chart is kept in the browser, and can be saved to a file. Press `?` for the keys.

## The rules that it keeps

**Pressure lines never cross.** It's proved, for any grid of pressures, that no part of a line
touches a line of another pressure, and that two different pieces of line only ever meet end to end.
The proof is about the whole numbers that the page draws, and nothing smooths or rounds them
afterward. That the lines are complete, lie where the pressure has their value, and are written into
the SVG correctly is only tested.

**Labels are exact multiples of the interval.** It's proved that every line's pressure is one, and
that every label gives some line's pressure. That a label sits on that very line is only tested.

**A front's symbols go on the side toward which the wind moves it.** Each symbol goes by the wind at
its own place. Given that wind and the line's heading, it's proved that the symbol stands square to
the line on its downwind side, and that cold fronts get triangles and warm ones bumps. Finding the
wind and the heading, spacing the symbols evenly and drawing them are only tested. Where the wind
across a front rounds to 0 knots there's no such side, so it's drawn as a stationary front.

**Switching hemispheres reverses the circulation round every high and low.** Given a slope of
pressure, it's proved that the wind along the pressure line is exactly reversed, that high pressure
is on its right in the north and its left in the south, and that it leans toward low pressure in
both. That every H is a true peak and every L a true pit, with the wind going round it, is only
tested, on generated charts that are crowded and extreme.

It's also proved that highs and lows stay at least 360 km apart, and that the feathers counted for a
barb add up to within 2 knots of its wind's whole knots.

The kinks at fronts, the reading of strokes, balloons, coasts, forecasts, Undo, saving and the
printed layout are only tested. No test presses the Print button itself.

## What was decided

- The map is 4,800 km wide, and normal pressure is 1013 hPa. This is a sketch, and not a model of the
  atmosphere: nothing moves but the balloons, hills don't affect the wind, and the forecasts are
  rules of thumb.
- Friction turns the wind 14° toward low pressure, so balloons spiral into lows and out of highs.
- Two highs, or two lows, limit each other's size, so that a weak one isn't swallowed by a strong one.
- Rings of pressure line that are only a few grid squares round are left out. A line with no room for
  a label has none.
- A chart holds 12 highs and lows, 12 fronts, 12 towns and 24 outlines of land. Balloons aren't saved.

## The code

site/src/rules has the weather, as plain functions with their claims and tests. Begin with
pressure.stet, wind.stet and symbols.stet. The lines come from grid.stet and contours.stet, and
no_crossing.stet is their proof. site/src/state has what the page remembers, site/src/views draws it,
and the page tests are in site/src.

It uses Stet's look, icons, menus, dialog, toasts, tooltips, shortcuts, file button and undo. It
leaves out extra/zoomable and extra/gestures, since they take a drag for panning and here a drag
draws. The browser's own pinch zoom still works. It leaves out extra/data_table too, since the
forecasts are a few sentences on the printed sheet, with nothing to sort or filter.

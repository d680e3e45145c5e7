# Sun Paths Over a Garden

`sunpaths` shows when one spot in a garden gets sun. It draws an SVG sky chart of the walls,
buildings and trees around the spot, under the sun's arcs and hour lines. Beside that are monthly
bars of sunny, dappled and shaded time, and the obstacle that takes away the most light.

    stet release -o out/sunpaths
    out/sunpaths examples/london.json -o chart.svg    # without -o, it prints the SVG
    out/sunpaths examples/london.json --days          # each day's minutes, as CSV

A garden of `-` is read from standard input. The exit code is 1 for a mistake in the garden, 2 for a
wrong option or a file that can't be read, and 3 if the result can't be saved.

## Describing a garden

```json
{
  "name": "Rose bed",
  "latitude": 51.5,
  "spot": [5, 9],
  "obstacles": [
    {"type": "wall", "name": "Fence", "from": [0, 0], "to": [0, 15], "height": 1.8},
    {"type": "building", "name": "Shed", "corners": [[7, 0], [10, 0], [10, 3], [7, 3]], "height": 3},
    {"type": "tree", "name": "Oak", "at": [-1, -2], "height": 14, "spread": 10, "leaves": "May-Oct"}
  ]
}
```

- Lengths are in metres, and a position is `[east, north]` from any origin, by true north.
- `latitude` is negative south of the equator. `spot` is `[0, 0]` if it's left out.
- The ground is level, and the spot is on it. A building has a flat top, and its corners go in order.
- A tree's crown is an ellipsoid, `spread` wide, from `crown_base` up to `height`. If `crown_base` is
  left out, it's a third of the height. The trunk casts no shade.
- `leaves` is months such as `"May-Oct"`, `"Oct-Apr"` or `"Jan, Jun-Aug"`, or `"evergreen"` or `"never"`.

## Reading the picture

The centre of the chart is straight overhead and the rim is the horizon, with north at the top and
east on the right. Each arc is the sun's path on the 15th of a month, and is coloured by the light
that reaches the spot. Hours are solar time, so the sun is highest at 12h whatever the clock says.

The totals count every minute of all 365 days. A minute is **shaded** if a wall, a building or a tree
in leaf hides the sun, **dappled** if only bare trees do, and otherwise **sunny**. Obstacles are ranked
by the light that removing just that one would restore, with dappled time counting half.

## What's proved, and what's only tested

The proofs start from the garden as it was read, and take three things as given: the formula for the
sun's position, whether a shape hides the sun, and the lengths of the months. From there it's proved that:
- A day's daylight is the minutes in which the sun is above the horizon, on that date and at that latitude.
- Each of those minutes is counted once, as sunny, dappled or shaded, with its own month's leaves. So
  the three add up exactly to the daylight, for each day, each month and the year.
- A minute is shaded only if something other than a bare tree hides the sun.
- A month's and the year's totals and credits count each of their days once.
- An obstacle's credit for a day, a month or the year is exactly the difference between that time with
  it and without it, and is never negative. Together, a day's credits never come to more light than was lost.
- The ranking has each obstacle once, in order of the light that removing it would restore, with dappled
  time counting half. Obstacles that tie keep the file's order.
- The headline is worded from the year's true credits. It names the obstacle that takes the most, calls
  a tie a tie, and names none if no removal would restore any light.

The proofs stop at those numbers, that order and the headline's words. These are only tested:
- The sun's position, which shapes hide it, and the calendar. test/shadows.py compares every day's
  minutes, every monthly total, the list and the headline with a separate model that casts shadows on
  the ground. Its ten gardens run from pole to pole. The model uses the same formula for the sun's
  declination, which is compared with a more exact formula on every date, and an almanac on six.
- Reading the garden, including its months in leaf.
- Writing numbers as hours and minutes, shortening names, and putting the results in the CSV or on the page.
- Where things are in the finished SVG. test/chart.py checks the compass, the arcs and their colours, the
  hour lines and their labels. test/outlines.py checks, to a pixel, that an outline covers just the sky
  that its obstacle hides, and that its number is on it. test/bars.py checks the bars against the figures.
- Whether text fits. test/fit.py measures it with Arial's widths, for names in Latin and Cyrillic letters.

No test renders the SVG, so its colours have only been looked at. In another font or script, a long
name may not fit.

Ranges and impossible obstacles are checked at run time, as the garden is read. A small garden takes a
fraction of a second, and one of 15,000 obstacles takes about 70 seconds and 150 MB.

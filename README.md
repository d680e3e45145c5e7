# Sun Paths Over a Garden

`sunpaths` shows when one spot in a garden gets sun. It draws an SVG sky chart of the walls,
buildings and trees around the spot, under the sun's arcs and hour lines. Beside that are monthly
bars of sunny, dappled and shaded time, and the obstacle that takes away the most light.

    stet release -o out/sunpaths
    out/sunpaths examples/london.json -o chart.svg    # without -o, it prints the SVG
    out/sunpaths examples/london.json --days          # each day's minutes, as CSV

A garden of `-` is read from standard input. The exit code is 1 for a mistake in the garden, 2 for a
wrong option or a file that can't be read, and 3 if the result can't be saved.

## Describing a garden

```json
{
  "name": "Rose bed",
  "latitude": 51.5,
  "spot": [5, 9],
  "obstacles": [
    {"type": "wall", "name": "Fence", "from": [0, 0], "to": [0, 15], "height": 1.8},
    {"type": "building", "name": "Shed", "corners": [[7, 0], [10, 0], [10, 3], [7, 3]], "height": 3},
    {"type": "tree", "name": "Oak", "at": [-1, -2], "height": 14, "spread": 10, "leaves": "May-Oct"}
  ]
}
```

- Lengths are in metres, and a position is `[east, north]` from any origin, by true north.
- `latitude` is negative south of the equator. `spot` is `[0, 0]` if it's left out.
- The ground is level, and the spot is on it. A building has a flat top, and its corners go in order.
- A tree's crown is an ellipsoid, `spread` wide, from `crown_base` up to `height`. If `crown_base` is
  left out, it's a third of the height. The trunk casts no shade.
- `leaves` is months such as `"May-Oct"`, `"Oct-Apr"` or `"Jan, Jun-Aug"`, or `"evergreen"` or `"never"`.

## Reading the picture

The centre of the chart is straight overhead and the rim is the horizon, with north at the top and
east on the right. Each arc is the sun's path on the 15th of a month, and is coloured by the light
that reaches the spot. Hours are solar time, so the sun is highest at 12h whatever the clock says.

The totals count every minute of all 365 days. A minute is **shaded** if a wall, a building or a tree
in leaf hides the sun, **dappled** if only bare trees do, and otherwise **sunny**. Obstacles are ranked
by the light that removing just that one would restore, with dappled time counting half.

## What's proved, and what's only tested

Proved, given where the sun is and which shapes hide it:
- Each day's sunny, dappled and shaded minutes add up exactly to its daylight, and so do each month's.
- A minute is shaded only if something other than a bare tree hides the sun.
- An obstacle's credit for a day is exactly the difference between that day with it and without it.
  Together, a day's credits never come to more light than was lost.
- The obstacles picked as the biggest takers are just those with the largest credit, if it's above zero.

Only tested:
- The sun's position, which minutes are daylight, and which shapes hide the sun.
- Giving each day its month's leaves, adding up the days' credits to a year's, and counting dappled
  time as half. test/shadows.py compares these, and every day's minutes, with a separate model that
  casts shadows on the ground.
- Reading the garden, and all that's drawn or printed, including that an outline covers just the sky
  that its obstacle hides.

Ranges and impossible obstacles are checked as the garden is read. A small garden takes a fraction of
a second, and one of 15,000 obstacles takes about 70 seconds and 150 MB.

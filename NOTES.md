# Notes

## Open questions about the spec
- **How much light is a dappled minute?** The spec doesn't say, but "takes away the most" has to
  compare a bare tree with a wall. Here a dappled minute is worth half a sunny one. That weight only
  affects the ranking and its "light" figure: sunny, dappled and shaded time is always shown apart.
- **Is a tree in leaf full shade?** Here it is, and only bare trees give dappled light.
- **Which daylight?** Here it's the minutes in which the sun's centre is above a level horizon, with
  no refraction. An almanac's day is about ten minutes longer at middle latitudes.
- **Should a trunk cast shade?** Here it's drawn but casts none, so a spot near a tree seems sunnier than
  it is. At 51.5° N, a trunk 0.6 m wide and 5 m high, 3 m south of the spot, would take 48 minutes of a
  midwinter day and 166 hours of a year. Counting it needs a width for each trunk, and a ruling on
  whether a bare tree's trunk may be full shade.
- **Should the headline give the obstacle's number?** Here it gives just the name, cut to 32 characters,
  or 16 in a tie. So among several called "Oak", only the list below it says which is meant.

## Rules that must always hold
1. Sunny, dappled and shaded minutes add up exactly to each day's daylight.
2. A bare tree never counts as full shade, however many of them stand in a row.
3. An obstacle is credited only with the light that removing it would really restore.
4. The obstacle that's named is the one that takes away the most, and none is named if removing it
   would restore nothing.
5. The sun is where it really would be, in both hemispheres, in the tropics and at the poles.
6. The picture agrees with the numbers: an outline covers just the sky that its obstacle hides.

## Other rules
- The year has 365 days, and each day has one declination. A minute is judged at its middle.
- A tree is in leaf for whole months, whichever hemisphere it's in.
- Heights and spreads run from 1 mm to 40,000 km, and coordinates stay within 40,000 km.
- A garden is refused if it has an unknown field, a blank name, a wall with no length, a wall or a side
  within 1 mm of the spot, a building that contains the spot or whose sides cross, or a crown whose
  base isn't below its top. The spot may be under a tree.
- A building's sides may touch, so one outline can double back to leave out a courtyard. They count as
  crossing if they cross at a corner, or go around the same ground twice.
- Obstacles that tie for the most light are reported as a tie. Two are named, and of more, the first.
- An obstacle's light is rounded down to a minute, and "sunny per day" to the nearest. Totals are exact.
- Obstacles are numbered in the file's order, and may share a name. The list has them all. On the
  chart, those that take the most are numbered first, and an hour's or a month's label moves to make
  room if it can. One that still has no room goes without a number, but keeps its name as a tooltip.
- The list puts obstacles that tie in the file's order.
- On the chart, a number's centre is within its own outline.
- Long names are shortened with "…" in the picture, and wide ones are set in smaller type.
- `--out` replaces its file all at once. It's refused if that file holds the very garden that was read,
  whether by name or from standard input.

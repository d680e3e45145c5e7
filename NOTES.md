# Notes

## Rules that must always hold
1. Sunny, dappled and shaded minutes add up exactly to each day's daylight, and a day's spells add up
   exactly to its sunny and dappled minutes in `--days`.
2. A bare tree never counts as full shade, however many of them stand in a row.
3. Every obstacle belongs to exactly one group.
4. A group is credited only with the light that removing all its pieces would really restore, and the
   rating promised without it is exactly the one that the garden then gets.
5. The group that's named is the one that takes away the most, over the season if one is given, and none
   is named if removing it would restore nothing.
6. The sun is where it really would be, in both hemispheres, in the tropics and at the poles.
7. The picture agrees with the numbers: an outline covers just the sky that its obstacle hides.
8. A spot never gets a sunnier class than its growing light earns, whatever the rounding.
9. `--by-name` never changes the light that the spot gets: its monthly figures, its season's and months'
   ratings, and its spells. Where no two obstacles share a name, it changes no answer at all.
10. Saving never destroys a garden, whichever garden was read.
11. An obstacle has the same number in a message as in the list without `--by-name`.

## Other rules

### Light
- Daylight is the minutes in which the sun's centre is above a level horizon, with no refraction.
- Each day has one declination, and a minute is judged at its middle.
- A tree is in leaf for whole months, whichever hemisphere it's in.
- A group's light is rounded down to a minute, and "sunny per day" to the nearest. Totals are exact.

### Reading a garden
- Heights and spreads run from 1 mm to 40,000 km, and coordinates stay within 40,000 km.
- A garden is refused if it has an unknown field, a blank name, a wall with no length, a wall or a side
  within 1 mm of the spot, or a building that contains the spot or whose sides cross. The spot may be under
  a tree.
- A building's sides may touch, so one outline can double back to leave out a courtyard. They count as
  crossing if they cross at a corner, or go around the same ground twice.
- Only the first mistake found is reported. One in a position says where, as in `corners (corner 3, north)`.
  An impossible shape or unknown `leaves` has no line number. An unknown field is in quotes unless it's a
  plain word, and is cut short at 100 bytes.
- Broken JSON is reported in the JSON library's words, with no obstacle's number. They may give the line a
  second time, as in `line 2: must be JSON, but has a syntax error at line 2, column 1`.

### The picture and the report
- Where groups tie for the most light, the headline names two, or of more than two, the first. It gives no
  group's number.
- On the chart, a number's centre is within its own outline. An hour's or a month's label moves to make room
  if it can. An obstacle that still has no room goes without a number, but keeps its name as a tooltip.
- Outlines are drawn in the file's order, so a later one can cover an earlier one's tooltip.
- Long names are shortened with "…" in the picture, and wide ones are set in smaller type. `--by-name` matches
  names before they're shortened or cleaned, so two groups may look alike.
- Trees have the same months in leaf however those are written, so `evergreen` matches `Jan-Dec`.
- The picture shows a season even if it's given as `Jan-Dec`. Months that follow one another are shown as a
  range, so `april, May, Jun` reads `Apr-Jun`.
- If the sun never rises in a season, the picture says so, and doesn't call the spot sunny.
- In the report, a control character is one of Unicode's: U+0000 to U+001F, and U+007F to U+009F.

### Saving
- `--out` replaces its file all at once. It looks for a garden there before the work, and again just before
  saving. White space is Unicode's, and a file with a byte-order mark may be UTF-16 or UTF-32.
- A file that can't be read isn't replaced, and nor is an earlier report on a garden whose name begins with `{`.

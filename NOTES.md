# Notes

## Rules that must always hold
1. Sunny, dappled and shaded minutes add up exactly to each day's daylight.
2. A bare tree never counts as full shade, however many of them stand in a row.
3. An obstacle is credited only with the light that removing it would really restore, and a line of
   several pieces with the light that removing them all would.
4. The obstacle or line that's named is the one that takes away the most, over the season if one is
   given, and none is named if removing it would restore nothing.
5. The sun is where it really would be, in both hemispheres, in the tropics and at the poles.
6. The picture agrees with the numbers: an outline covers just the sky that its obstacle hides.
7. A spot never gets a sunnier class than its growing light earns, whatever the rounding.
8. The rating promised without an obstacle, or without a line's pieces, is exactly the one that the
   garden gets once they're removed.
9. A day's spells add up exactly to its sunny and dappled minutes in `--days`.
10. Every obstacle belongs to exactly one line.
11. `--by-name` never changes the light that the spot gets: its monthly figures, its season's and months'
    ratings, and its spells.
12. Where no two obstacles share a name, `--by-name` changes no answer.
13. Saving never destroys a garden, whichever garden was read.
14. An obstacle has the same number in a message as in the list without `--by-name`.

## Other rules
- Daylight is the minutes in which the sun's centre is above a level horizon, with no refraction.
- The year has 365 days, and each day has one declination. A minute is judged at its middle.
- A tree is in leaf for whole months, whichever hemisphere it's in.
- Heights and spreads run from 1 mm to 40,000 km, and coordinates stay within 40,000 km.
- A garden is refused if it has an unknown field, a blank name, a wall with no length, a wall or a side
  within 1 mm of the spot, or a building that contains the spot or whose sides cross. The spot may be under
  a tree.
- Only the first mistake found is reported. One in a position says where, as in `corners (corner 3, north)`.
  An impossible shape or unknown `leaves` has no line number, and broken JSON has no obstacle's number.
  An unknown field is in quotes unless it's a plain word, and is cut short at 100 bytes.
- Broken JSON is reported in the JSON library's words, even where those give the line a second time, as in
  `line 2: must be JSON, but has a syntax error at line 2, column 1`.
- A building's sides may touch, so one outline can double back to leave out a courtyard. They count as
  crossing if they cross at a corner, or go around the same ground twice.
- Obstacles that tie for the most light are reported as a tie. Two are named, and of more, the first.
  The headline gives no obstacle's number.
- An obstacle's light is rounded down to a minute, and "sunny per day" to the nearest. Totals are exact.
- Obstacles are numbered in the file's order, and may share a name. The list has all their lines. On
  the chart, they get their numbers in the list's order, and a line's pieces in the file's, but each line
  gets one before any gets a second. An hour's or a month's label moves to make room if it can. An
  obstacle that still has no room goes without a number, but keeps its name as a tooltip. Outlines are
  drawn in the file's order, so a later one can cover an earlier one's tooltip.
- Names are matched whole, before they're shortened or cleaned, so two lines may look alike. Neither that
  nor an obstacle that's entered twice gets a warning.
- Trees have the same months in leaf however those are written, so `evergreen` matches `Jan-Dec`.
- On the chart, a number's centre is within its own outline.
- Long names are shortened with "…" in the picture, and wide ones are set in smaller type.
- The picture shows a season and its rating whenever `--season` is given, even as `Jan-Dec`. Months that
  follow one another are shown as a range, so `april, May, Jun` reads `Apr-Jun`.
- If the sun never rises in a season, the picture says so, and doesn't call the spot sunny.
- A rating's "after noon" is averaged over the same days as the whole, and is rounded down by itself.
- In the report, a control character is one of Unicode's: U+0000 to U+001F, and U+007F to U+009F.
- `--out` replaces its file all at once. It looks for a garden there before the work, and again just before
  saving. White space is Unicode's, and a file with a byte-order mark may be UTF-16 or UTF-32. A file that
  can't be read isn't replaced, and nor is an earlier report on a garden whose name begins with `{`.

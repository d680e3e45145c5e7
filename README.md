# Sun Paths Over a Garden

`sunpaths` shows when one spot in a garden gets sun. It draws an SVG sky chart of the walls,
buildings and trees around the spot, under the sun's arcs and hour lines. Beside that are monthly
bars of sunny, dappled and shaded time, and the obstacle that takes away the most light. It also
rates the spot as plants are labelled, for a growing season.

    stet release -o out/sunpaths
    out/sunpaths examples/london.json -o chart.svg    # without -o, it prints the SVG
    out/sunpaths examples/london.json --days          # each day's minutes, as CSV
    out/sunpaths examples/london.json --report --season Apr-Sep    # what will grow there, as text
    out/sunpaths examples/london.json --by-name       # one line for obstacles that share a name

A garden of `-` is read from standard input. The exit code is 1 for a mistake in the garden, 2 for a
wrong option or a file that can't be read, and 3 if the result can't be saved.

`-o` never replaces a garden. If it names an ordinary file that begins with `{`, ignoring white space and a
byte-order mark, that's left untouched and the exit code is 3, even if the garden has mistakes in it. Earlier
pictures, tables and other files are replaced.

## Describing a garden

```json
{
  "name": "Rose bed",
  "latitude": 51.5,
  "spot": [5, 9],
  "obstacles": [
    {"type": "wall", "name": "Fence", "from": [0, 0], "to": [0, 15], "height": 1.8},
    {"type": "building", "name": "Shed", "corners": [[7, 0], [10, 0], [10, 3], [7, 3]], "height": 3},
    {"type": "tree", "name": "Oak", "at": [-1, -2], "height": 14, "spread": 10, "leaves": "May-Oct"}
  ]
}
```

- Lengths are in metres, and a position is `[east, north]` from any origin, by true north.
- `latitude` is negative south of the equator.
- `spot` is `[0, 0]` if it's left out. But then, if there are obstacles and none comes within 1,000 m of it, the
  garden is refused. That's measured on the ground, to the nearest point of a wall or a side, or to a tree's
  `at`. A `spot` that's written, even `[0, 0]`, is trusted.
- The ground is level, and the spot is on it. A building has a flat top, and its corners go in order.
- A tree's crown is an ellipsoid, `spread` wide, from `crown_base` up to `height`. If `crown_base` is
  left out, it's a third of the height. If it's written, it must be at least half a millimetre below the
  height. The trunk casts no shade.
- `leaves` is months such as `"May-Oct"`, `"Oct-Apr"` or `"Jan, Jun-Aug"`, or `"evergreen"` or `"never"`.

A mistake in an obstacle is reported with its number in the file, counting from 1, and its name if it has one:

    sunpaths: line 9: obstacle 4 (Brick wall): height must be from 0.001 m to 40,000 km

## Reading the picture

The centre of the chart is straight overhead and the rim is the horizon, with north at the top and
east on the right. Each arc is the sun's path on the 15th of a month, and is coloured by the light
that reaches the spot. Hours are solar time, so the sun is highest at 12h whatever the clock says.

The totals count every minute of all 365 days. A minute is **shaded** if a wall, a building or a tree
in leaf hides the sun, **dappled** if only bare trees do, and otherwise **sunny**. Obstacles are ranked
by the light that removing just that one would restore, with dappled time counting half.

## Seasons, ratings and the report

`--season` takes months as `leaves` does, such as `Oct-Mar` or `"Jan, Jun-Aug"`, but not `evergreen` or
`never`. They keep the order written, and a repeated month counts once. `--days` then lists only those
months. The picture shows them and their rating, and its headline and list are for those months, still
counting all daylight. Its arcs and monthly bars always cover the year.

**Growing light** counts only the minutes in which the sun is at least 10° high, a sunny one in full and
a dappled one as half. An exact average of 6 hours a day or more is `full sun`, of 4 is `part sun`, of 2
is `part shade`, and of less is `low light`. A **rating** gives the class, the average, and the part of it
that comes from 12:00 solar time onward. Both figures are rounded down.

`--report` gives text instead of the picture, for `Jan-Dec` if there's no season. It can't be used with
`--days`. Here's part of one:

    The herb bed at Elm Row
    Season: full sun, 7:30 a day, 3:26 after noon
    Apr: full sun, 7:09 a day, 3:33 after noon
      sunny 07:04-07:36 09:00-12:27 14:38-16:44
      dappled 12:27-14:38
    Without Birch (6): full sun, 8:49 a day, 3:26 after noon

Under each month are the spells on its 15th, in solar time and including low sun. Last comes every
obstacle, with the season's rating if it alone were removed. They go by the growing light that they'd
restore, so their order may differ from the picture's. Names are whole, with a space for each control character.

## Listing by name

Each obstacle has its own line in the report and in the picture's list. With `--by-name`, those with
exactly the same name share one, whatever their types and wherever they are in the file:

    Without Fence (2), 2 pieces: full sun, 9:45 a day, 5:11 after noon

A line's light is what removing **all its pieces together** would restore. Where they hide the same sky,
as a hedge's trees do, that's more than their separate figures add up to. The headline chooses among lines.

A line has its first piece's number and colour, and other obstacles keep their numbers. It shows months
in leaf only if all its pieces are trees with the same months. On the chart, each piece keeps its outline
and colour, and is labelled with its line's number where there's room. In the list's order, each line gets
one number, on the first of its pieces that has room, before any gets a second. The option changes nothing
in `--days`, and a mistake in the garden is still reported with the piece's own number.

## What's proved, and what's only tested

The proofs start from the garden as it was read. They take as given the formula for the sun's position,
whether a shape hides the sun, and the calendar. Below, a **line** is one entry in the list: an obstacle,
or with `--by-name`, all those of one name. Its **credit** is the light that it's said to take away.

Proved about the minutes:
- A day's daylight is the minutes in which the sun is above the horizon, on that date and at that latitude.
- Each of those minutes is counted once, as sunny, dappled or shaded, with its own month's leaves. So
  the three add up exactly to the daylight, for each day, month and season, and for the year.
- Bare trees alone never make a minute shaded.
- A day's spells are in order, don't overlap, are each as long as they can be, and hold only daylight
  of their own kind. They add up exactly to that day's sunny and dappled minutes.

Proved about what takes the light:
- Every obstacle belongs to exactly one line. With `--by-name`, two share a line exactly when they share
  a name. Without it, each has its own.
- `--by-name` doesn't change the spot's totals, its spells, or its months' and season's ratings.
- A line's credit is exactly the light that removing all its pieces would restore, for a day, a month, a
  season or the year. It's never negative, and a day's credits never add up to more light than was lost.
- The headline names the line that takes the most in the season, or else in the year, with dappled time
  counting half. It calls a tie a tie, and names none if no line's removal would restore any light.
- Sorting the lines keeps each one once, puts those that take the most light first, and breaks ties by
  number. The picture's sort counts all daylight, and the report's counts growing light.

Proved about the ratings:
- A month's or a season's rating comes from its exact growing light, all day and after noon, with each
  date counted once.
- The class is the one that the exact average earns, so rounding never makes it sunnier. An average is
  rounded down to a minute.
- A "Without" rating is the one that the garden gets once all that line's pieces are removed. It goes with
  the first piece's name and number, and the right count of pieces.

Proved about saving:
- The result is saved to a file only if the last look at that file found no garden, and the program changes
  files in no other way. Recognising a garden is only tested. One that another program puts there between
  that look and the end of the save would still be replaced.

The other proofs cover working the answers out, and stop before they're printed. These are only tested:
- The sun's position, which shapes hide it, and the calendar. test/shadows.py compares every day's
  minutes, every monthly total, the list and the headline with a separate model that casts shadows on
  the ground. Its ten gardens run from pole to pole. The model uses the same formula for the sun's
  declination, which is compared with a more exact formula on every date, and an almanac on six.
- Reading the garden, including its months in leaf, and reading `--season` and `--by-name`.
- Asking for a forgotten `spot`, refusing a thin crown, and the number, name and field in a message.
- That the right answers are printed in the right places: that both lists show every line in the sorted
  order, that each row in the picture has its own figures, that the report's spells are those of the 15th,
  and that `--days` lists the season's days.
- Working out "sunny per day", writing numbers as hours and minutes, wording a rating, and shortening or
  cleaning names. test/ratings.py compares the whole report, and the picture's rating, with the model,
  for the ten gardens and four seasons.
- Where things are in the finished SVG. test/chart.py checks the compass, the arcs and their colours, the
  hour lines and their labels. test/outlines.py checks, to a pixel, that an outline covers just the sky
  that its obstacle hides, and that its number is on it. test/bars.py checks the bars against the figures.
- A line's number, colour and months in leaf in the picture, which pieces get a number in a crowd, and that
  `--by-name` leaves the whole output the same if no names are shared. Three more gardens, whose pieces
  overlap, are compared with the model by name.
- Whether text fits. test/fit.py measures it with Arial's widths, for names in Latin and Cyrillic letters.

No test renders the SVG, so its colours have only been looked at. In another font or script, a long
name may not fit.

Ranges and impossible obstacles are checked at run time, as the garden is read. A small garden takes a
fraction of a second, and one of 15,000 obstacles takes about 70 seconds and 150 MB. A picture with
a season takes up to twice as long, since growing light is counted separately.

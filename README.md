# Sun Paths Over a Garden

`sunpaths` tells you when one spot in a garden gets sun, so that you can choose plants for it. You give
it the latitude, and the walls, buildings and trees around the spot. It draws them on a chart of the sky,
under the sun's paths through the year. Beside the chart it totals each month's sunny, dappled and shaded
time, and names the obstacle that takes away the most light. It can also rate the spot for a growing season,
as plants are labelled.

## A first garden

Build the program with Stet, in this folder:

    stet release -o out/sunpaths

Save this garden as `rose-bed.json`. Its spot is 5 m east of a fence, with a shed and an oak to the south.

```json
{
  "name": "Rose bed",
  "latitude": 51.5,
  "spot": [5, 9],
  "obstacles": [
    {"type": "wall", "name": "Fence", "from": [0, 0], "to": [0, 15], "height": 1.8},
    {"type": "building", "name": "Shed", "corners": [[7, 0], [10, 0], [10, 3], [7, 3]], "height": 3},
    {"type": "tree", "name": "Oak", "at": [-1, -2], "height": 14, "spread": 10, "leaves": "May-Oct"}
  ]
}
```

Draw its picture, and open `rose-bed.svg` in a browser:

    out/sunpaths rose-bed.json -o rose-bed.svg

To see what would grow there in spring, ask for a report instead:

    out/sunpaths rose-bed.json --report --season Apr-May

That prints:

    Rose bed
    Season: full sun, 10:21 a day, 4:12 after noon
    Apr: full sun, 9:24 a day, 3:38 after noon
      sunny 05:09-12:24 14:38-16:44
      dappled 12:24-14:38
    May: full sun, 11:16 a day, 4:45 after noon
      sunny 04:18-13:06 13:57-17:28
    Without Fence (1): full sun, 11:24 a day, 5:15 after noon
    Without Oak (3): full sun, 11:15 a day, 5:06 after noon
    Without Shed (2): full sun, 10:21 a day, 4:12 after noon

There's a fuller garden in examples/london.json, and `out/sunpaths --help` lists the options.

## Describing a garden

A garden is a JSON file like the one above. It needs only a `latitude`, and may have any number of obstacles.

- Lengths are in metres, and a position is `[east, north]` from any origin, by true north.
- `latitude` is negative south of the equator.
- `spot` is `[0, 0]` if it's left out. But then, if there are obstacles and none comes within 1,000 m of it, the
  garden is refused. That's measured on the ground, to the nearest point of a wall or a side, or to a tree's
  `at`. A `spot` that's written, even `[0, 0]`, is trusted.
- The ground is level, and the spot is on it. A building has a flat top, and its corners go in order.
- A tree's crown is an ellipsoid, `spread` wide, from `crown_base` up to `height`. If `crown_base` is
  left out, it's a third of the height. If it's written, it must be at least half a millimetre below the
  height. The trunk casts no shade.
- `leaves` is months such as `"May-Oct"`, `"Oct-Apr"` or `"Jan, Jun-Aug"`, or `"evergreen"` or `"never"`.

A mistake in an obstacle is reported with its number in the file, counting from 1, and its name if it has one:

    sunpaths: line 9: obstacle 4 (Brick wall): height must be from 0.001 m to 40,000 km

## Reading the picture

The centre of the chart is straight overhead and the rim is the horizon, with north at the top and
east on the right. Each arc is the sun's path on the 15th of a month, and is coloured by the light
that reaches the spot. Hours are solar time, so the sun is highest at 12h whatever the clock says.

The totals count every minute of all 365 days. A minute is **shaded** if a wall, a building or a tree
in leaf hides the sun, **dappled** if only bare trees do, and otherwise **sunny**. Obstacles are ranked
by the light that removing just that one would restore, with dappled time counting half. Each is numbered
by its place in the file, and has that number in the list and on the chart.

`--days` gives each day's minutes as CSV, instead of the picture.

## Seasons, ratings and the report

`--season` takes months as `leaves` does, such as `Oct-Mar` or `"Jan, Jun-Aug"`, but not `evergreen` or
`never`. They keep the order written, and a repeated month counts once. `--days` then lists only those
months. The picture shows them and their rating, and its headline and list are for those months, still
counting all daylight. Its arcs and monthly bars always cover the year.

**Growing light** counts only the minutes in which the sun is at least 10° high, a sunny one in full and
a dappled one as half. An exact average of 6 hours a day or more is `full sun`, of 4 is `part sun`, of 2
is `part shade`, and of less is `low light`. A **rating** gives the class, the average, and the part of it
that comes from 12:00 solar time onward. Both figures are rounded down.

`--report` gives text instead of the picture, for `Jan-Dec` if there's no season. It can't be used with
`--days`. The report rates the season and then each month, with the spells of light on that month's 15th, in
solar time and including low sun. Last comes every obstacle, with the season's rating if it alone were
removed. They go by the growing light that they'd restore, so their order may differ from the picture's.
Names are given whole, with a space for each control character.

## Listing by name

The report and the picture list obstacles in **groups**, and a group's obstacles are its **pieces**. Normally
each obstacle is a group by itself. With `--by-name`, those with exactly the same name are one group, whatever
their types and wherever they are in the file. Two runs of fence are then reported like this:

    Without Fence (2), 2 pieces: full sun, 9:45 a day, 5:11 after noon

A group's light is what removing all its pieces together would restore. Where they hide the same sky,
as a hedge's trees do, that's more than their separate figures add up to. The headline chooses among groups.

A group has its first piece's number and colour, and other obstacles keep their numbers. It shows months
in leaf only if all its pieces are trees with the same months. On the chart, each piece keeps its outline
and colour, and is labelled with its group's number where there's room. In the list's order, each group gets
one number, on the first of its pieces that has room, before any gets a second. The option changes nothing
in `--days`, and a mistake in the garden is still reported with the piece's own number.

## Files and exit codes

A garden of `-` is read from standard input. The result is printed, unless `-o` names a file for it.

`-o` never replaces a garden. If it names an ordinary file that begins with `{`, ignoring white space and a
byte-order mark, that's left untouched and the exit code is 3, even if the garden has mistakes in it. Earlier
pictures, tables and other files are replaced.

The exit code is 1 for a mistake in the garden, 2 for a wrong option or a file that can't be read, and 3 if
the result can't be saved.

## What's proved, and what's only tested

The proofs start from the garden as it was read. They take as given the formula for the sun's position,
whether a shape hides the sun, and the calendar. A group's **credit** is the light that it's said to take away.

These are proved about the minutes:
- A day's daylight is the minutes in which the sun is above the horizon, on that date and at that latitude.
- Each of those minutes is counted once, as sunny, dappled or shaded, with its own month's leaves. So
  the three add up exactly to the daylight, for each day, month and season, and for the year.
- Bare trees alone never make a minute shaded.
- A day's spells are in order, don't overlap, are each as long as they can be, and hold only daylight
  of their own kind. They add up exactly to that day's sunny and dappled minutes.

These are proved about what takes the light:
- Every obstacle belongs to exactly one group. With `--by-name`, two share a group exactly when they share
  a name. Without it, each has its own.
- `--by-name` doesn't change the spot's totals, its spells, or its months' and season's ratings.
- A group's credit is exactly the light that removing all its pieces would restore, for a day, a month, a
  season or the year. It's never negative, and a day's credits never add up to more light than was lost.
- The headline names the group that takes the most in the season, or else in the year, with dappled time
  counting half. It calls a tie a tie, and names none if no group's removal would restore any light.
- Sorting the groups keeps each one once, puts those that take the most light first, and breaks ties by
  number. The picture's sort counts all daylight, and the report's counts growing light.

These are proved about the ratings:
- A month's or a season's rating comes from its exact growing light, all day and after noon, with each
  date counted once.
- The class is the one that the exact average earns, so rounding never makes it sunnier. An average is
  rounded down to a minute.
- A "Without" rating is the one that the garden gets once all that group's pieces are removed. It goes with
  the first piece's name and number, and the right count of pieces.

This is proved about saving:
- The result is saved to a file only if the last look at that file found no garden, and the program changes
  files in no other way. Recognising a garden is only tested. One that another program puts there between
  that look and the end of the save would still be replaced.

The other proofs cover working the answers out, and stop before they're printed. These are only tested:
- The sun's position, which shapes hide it, and the calendar. test/shadows.py compares every day's
  minutes, every monthly total, the list and the headline with a separate model that casts shadows on
  the ground. Its ten gardens run from pole to pole. The model uses the same formula for the sun's
  declination, which is compared with a more exact formula on every date, and an almanac on six.
- Reading the garden, including its months in leaf, and reading `--season` and `--by-name`.
- Asking for a forgotten `spot`, refusing a thin crown, and the number, name and field in a message.
- That the right answers are printed in the right places: that both lists show every group in the sorted
  order, that each row in the picture has its own figures, that the report's spells are those of the 15th,
  and that `--days` lists the season's days.
- Working out "sunny per day", writing numbers as hours and minutes, wording a rating, and shortening or
  cleaning names. test/ratings.py compares the whole report, and the picture's rating, with the model,
  for the ten gardens and four seasons.
- Where things are in the finished SVG. test/chart.py checks the compass, the arcs and their colours, the
  hour lines and their labels. test/outlines.py checks, to a pixel, that an outline covers just the sky
  that its obstacle hides, and that its number is on it. test/bars.py checks the bars against the figures.
- A group's number, colour and months in leaf in the picture, which pieces get a number in a crowd, and that
  `--by-name` leaves the whole output the same if no names are shared. Three more gardens, whose pieces
  overlap, are compared with the model by name.
- Whether text fits. test/fit.py measures it with Arial's widths, for names in Latin and Cyrillic letters.

No test renders the SVG, so its colours have only been looked at. In another font or script, a long
name may not fit.

Ranges and impossible obstacles are checked at run time, as the garden is read. A small garden takes a
fraction of a second, and one of 15,000 obstacles takes about 70 seconds and 150 MB. A picture with
a season takes up to twice as long, since growing light is counted separately.

## Working on it

`stet prove` checks the proofs, and `stet test --scripts` runs the tests and the scripts in test/. NOTES.md
has the rules that a change must keep.

src/main.stet is the command. garden_file.stet reads a garden, and mistakes.stet words any refusal. The light
is defined in light.stet, counted in survey.stet and year.stet, and rated in growing.stet. page.stet puts the
picture together, and report.stet writes the report. A module's tests are beside it, and those of `-o`,
`--days` and `--by-name` are in saving.tests, days.tests and by_name.tests.

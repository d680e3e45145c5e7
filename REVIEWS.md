# Reviews

## 2027-01-09, after `--by-name`

**No bug was found.** The built program was tried on:
- 80 random gardens in whole metres, from pole to pole, with shared names and trees over the spot. By name,
  their days, lists, headlines and reports match test/model.py, for the year and four seasons. Each "Without"
  rating for one season, by name and not, matches a second run with those obstacles deleted.
- 300 courtyards and horseshoes, turned and moved onto map grids, and 500 gardens at the limits of size.
  No courtyard was wrongly refused, and nothing panicked or drew a NaN.
- Gardens that are cut short, doubled or misspelt, wrong options, and the program piped into itself.
  `--out` was tried on a link, a dangling link, a named pipe and a folder, and printing on a full disk.
- Names with markup, control characters, emoji or 1 MB of text. Three pictures were looked at in Chromium.
- 15,000 trees of one name with a season (109 s, 45 MB), and a building of 5,000 corners (2 s).

### For the owner to decide
Each of these looks deliberate, but could hurt a user.

1. **`--out` can still destroy a garden.** `sed s/51.5/40/ g.json | sunpaths - -o g.json` replaces g.json
   with the picture and exits 0, and so does `sunpaths other.json -o g.json`. Only the exact bytes that were
   read are protected. Should any file that holds a garden be refused?
2. **Messages number obstacles in two ways.** In examples/london.json, give Brick wall, which is obstacle 4,
   a height of 0. The message is `line 9: "obstacles[3].height": …`, which counts from 0 and has no name,
   while obstacle 3 is another wall. Other mistakes read `obstacle 6 (Birch): …`. The line is right, but it's
   no help in a file of one line. The ticket asks for "the piece's own number". Should they all give it?
3. **A name that only looks the same splits a line, with no warning.** At latitude 51.5, take walls from
   `[-4, -3]` to `[4, -3]`, 4 high, and from `[-4, -3.2]` to `[4, -3.2]`, 4.3 high, with `--by-name --report
   --season Mar`. If both are `Hedge`, removing it gives `full sun, 9:32 a day`. If one has a trailing space, or
   an accent that's encoded differently, there are two lines that look alike, and both say `part shade`.
   The ticket does ask for exact matches. Should near matches get a warning?
4. **By name, a hedge can crowd another line's only number off the chart.** At latitude 51.5, take a wall from
   `[-1, -12]` to `[1, -12]`, 4 high, and 31 trees called `Hedge`, 0.5 apart from `[-7.5, -8]` to `[7.5, -8]`
   (height 2, spread 1, crown_base 0, `Apr-Oct`). The wall takes 39 hours a year, and has its number without
   `--by-name`. With it, the hedge's number is repeated and the wall has none. Should each line get one first?
5. **Long names can't always be read in the picture.** `Boundary fence to the east` and `… to the west` are both
   listed as `Boundary fence to the…`, and their tie reads `Boundary fence … and Boundary fence …`. On paper
   there's no tooltip. In Chromium, the Armenian `Մեծ ծիրանենի արևմտյան պատի մոտ` runs 13 pixels into its months
   in leaf. Greek, Hebrew, Arabic, Georgian and Vietnamese names fitted.

## 2027-01-09, a second look

**No bug was found.** This review went where the one above didn't, and tried:
- The chart's arcs, hour lines and labels at every half degree of latitude, and on the tropics and polar
  circles. Those and the outlines match test/model.py in 150 more random gardens of up to 25 obstacles.
- 100 gardens mirrored, in feet, on a map grid, reversed, listed twice, with first corners repeated, and with
  every wall and side cut in five. No day's minutes changed, and by name the pieces rate as the whole did.
- 10,000 copies of a garden with bytes changed, and files with a byte-order mark, CRLF, UTF-16, Latin-1,
  repeated fields, nulls or deep nesting. Each gave a valid result, or one line of refusal and exit 1.
- `--out` killed at 300 moments, run four at once, and given a hard link, a private file and an appended log.
  Nothing was cut short or left behind. A garden that's overwritten during a run doesn't change the answer.
- A release build, which gives the same answers, and a building of 20,000 corners (10 s). A polar courtyard,
  a spot under a tree on the equator and a southern garden were looked at in Chromium.
- The gap of one declination a day. A model that moves it each minute, half a day ahead of Greenwich, changed
  the London garden's March and September ratings by at most 4 minutes a day, at 51.5° N and 41° S.

### For the owner to decide
These follow on from the five above, which are still open.

6. **An obstacle that's entered twice loses its blame, with no warning.** In examples/london.json, West fence
   takes the most, 614 h 52 min. Paste its line again, and the headline names Brick wall, with 533 h 41 min,
   and the report says that removing West fence changes nothing. That's the spec's rule, since the copy would
   still stand. Should two obstacles of exactly the same shape get a warning?
7. **On a map grid, a forgotten `spot` gives an open field.** Add `[530000, 180000]` to every position in
   examples/london.json. December is `part shade, 3:11 a day`. Leave out `spot`, and it's `part sun, 4:25 a day`
   and `Nothing takes any light away`, as `[0, 0]` is 560 km off. No output says where the spot was taken
   to be. Should it, or should a spot that's far from every obstacle get a warning?
8. **A covered obstacle can have neither a number nor a tooltip that shows.** At latitude 51.5, list three trees
   as (at, height, spread, crown_base): Oak (`[0, -20]`, 12, 3, 8), Ash (`[0.1, -21]`, 12.5, 3, 8.5) and Elm
   (`[0, -22]`, 13, 1, 10), all `May-Oct`. After them, list a House from `[-5, -5]` to `[5, -10]`, 7 high. Ash and Elm
   have no number. NOTES.md says that they keep a tooltip, and it's in the file, but in Chromium every pixel of
   them belongs to House. Should smaller outlines go on top?
9. **`--days` takes as long for one month as for the year.** With 15,000 trees, `--days --season Jun` took 78 s,
   and `--report --season Jun` took 8 s. A mistyped folder, `-o nodir/x.svg`, was only reported after 82 s.
   README.md does give 70 s for that size. Are gardens ever so large?
10. **A crown may be too thin to be measured.** At latitude 40, take an evergreen at `[0, -2]`, height 3, spread 6.
    With a `crown_base` of 2.999 or 2.999999999999, June 15 has 358 shaded minutes, as the model does. With
    2.9999999999999996 it has 234, which is wrong. It isn't counted as a bug, since no real tree is like that,
    but a script's rounding could write it. Should a crown be at least 1 mm deep, like other lengths?

## The owner's answers

All ten questions are closed. 1, 2, 4, 7 and 10 were mended, and README.md has their rules. 3, 5, 6, 8 and 9
stay as they are.

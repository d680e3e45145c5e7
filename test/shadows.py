#!/usr/bin/env python3
# Compares every figure that the built program gives with model.py's. Each credit is found by
# leaving out the obstacles of that name.
import datetime, multiprocessing
from collections import Counter
from math import asin, cos, radians, sin

import model
from gardens import GARDENS, SEASONS, SHARED_NAMES, checking, run
from model import DATES, MONTHS, light
from picture import Picture

LIGHTS = ["sunny", "dappled", "shaded"]


def hours_and_minutes(minutes):
    return f"{minutes // 60:,}:{minutes % 60:02}"


def duration(minutes):
    return f"{minutes // 60:,} h {minutes % 60} min"


# `minutes` counts the minutes in which each set of shadows covers the spot.
def tally(minutes, without=None):
    found = Counter()
    for shadows, count in minutes.items():
        found[light([shadow for shadow in shadows if shadow[0] != without])] += count
    return [found[kind] for kind in LIGHTS]


def check_days(table, days):
    for found, (date, minutes) in zip(table.splitlines()[1:], days.items(), strict=True):
        figures = [MONTHS[date.month - 1], date.day, minutes.total(), *tally(minutes)]
        assert found == ",".join(map(str, figures)), (found, figures)


def check_months(words, days):
    expected = []
    for month, title in enumerate(MONTHS + ["Year"], 1):
        chosen = [minutes for date, minutes in days.items() if title == "Year" or date.month == month]
        totals = tally(sum(chosen, Counter()))
        per_day = int(totals[0] / len(chosen) + 0.5)
        expected += [title, *map(hours_and_minutes, [per_day, *totals, sum(totals)])]
    found = words[: words.index("Year") + 6][-len(expected) :]
    assert found == expected, (found, expected)


def verdict(credits, daylight, lost, is_season):
    when, period = (" in the season", "the season") if is_season else ("", "a year")
    most = max(restored for restored, _, _ in credits.values())
    if daylight == 0:
        return [f"Nothing takes any light away{when}", f"The sun never rises{when}."]
    if most == 0 and lost == 0:
        return [f"Nothing takes any light away{when}", f"The spot is sunny whenever the sun is up{when}."]
    if most == 0:
        return [f"No single obstacle is to blame{when}", "Whichever one is removed, others still take the same light."]
    first, *others = (name for name in credits if credits[name][0] == most)
    if not others:
        sun, shade = map(duration, credits[first][1:])
        return [
            f"{first} takes away the most light{when}",
            f"Without it, {period} would have {sun} more sun, and {shade} less full shade.",
        ]
    return [
        f"{first} and {others[0] if len(others) == 1 else f'{len(others)} others'} tie for taking the most light{when}",
        f"Removing any one of them would restore {duration(int(most))} of light{when or ' a year'}.",
    ]


def check_list(words, groups, days, is_season):
    minutes = sum(days.values(), Counter())
    sunny, dappled, shaded = tally(minutes)
    credits = {}
    for name in groups:
        after = tally(minutes, without=name)
        credits[name] = (after[0] - sunny + (after[1] - dappled) / 2, after[0] - sunny, shaded - after[2])
    found = words[words.index("Year") + 6 :][:2]
    assert found == verdict(credits, minutes.total(), dappled + shaded, is_season), (found, credits)

    expected = []
    for name in sorted(groups, key=lambda name: -credits[name][0]):
        expected += [str(groups[name][0]), name, *(hours_and_minutes(int(n)) for n in credits[name])]
    found = words[words.index("Less shade") + 1 : -2]  # Two lines of notes follow the list.
    assert found == expected, (found, expected)


# The model shares the program's short formula. This is the longer one in Meeus's Astronomical
# Algorithms, chapter 25, for noon at Greenwich.
def apparent_declination(date):
    t = (date - datetime.date(2000, 1, 1)).days / 36525
    anomaly, node = radians(357.52911 + 35999.05029 * t), radians(125.04 - 1934.136 * t)
    centre = (1.914602 - 0.004817 * t) * sin(anomaly) + 0.019993 * sin(2 * anomaly) + 0.000289 * sin(3 * anomaly)
    longitude = 280.46646 + 36000.76983 * t + centre - 0.00569 - 0.00478 * sin(node)
    tilt = 23.439291 - 0.0130042 * t + 0.00256 * cos(node)
    return asin(sin(radians(tilt)) * sin(radians(longitude)))


# Returns the garden's headlines, each with the line below it.
def check(garden, *flags):
    year = {
        date: Counter(model.shadows(garden, date.month, sun) for sun in model.suns(garden["latitude"], date))
        for date in DATES
    }
    groups, headlines = model.groups(garden), []
    for season, months in [(None, range(1, 13)), *SEASONS.items()]:
        options = [*flags, "--season", season] if season else flags
        days = {date: year[date] for month in months for date in DATES if date.month == month}
        picture = Picture(run(garden, *options))
        words = picture.words()
        with checking(garden, season):
            check_days(run(garden, "--days", *options), days)
            check_months(words, year)
            check_list(words, groups, days, season is not None)
            assert picture.markup("g", "arc") == Picture(run(garden)).markup("g", "arc")
        headlines.append(words[words.index("Year") + 6 :][:2])
    return headlines


if __name__ == "__main__":
    for date in DATES:
        assert abs(model.declination(date) - apparent_declination(date)) < radians(0.005), date

    with multiprocessing.Pool() as pool:
        verdicts = sum(pool.map(check, GARDENS, chunksize=1), [])
        pool.starmap(check, [(garden, "--by-name") for garden in SHARED_NAMES], chunksize=1)

    # The gardens have to reach every kind of headline, for a year and for a season.
    for kind in ["takes away the most", "wall tie", "others tie", "No single", "Nothing takes"]:
        assert {"season" in headline for headline, _ in verdicts if kind in headline} == {False, True}, kind
    assert any("never rises" in detail for _, detail in verdicts)

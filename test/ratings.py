#!/usr/bin/env python3
# Compares the built program's whole report, and the rating in its picture, with model.py's.
import datetime, multiprocessing

import model
from gardens import GARDENS, SEASONS, SHARED_NAMES, checking, run
from model import DATES, MONTHS
from picture import Picture


def time_of_day(minute):
    return f"{minute // 60:02}:{minute % 60:02}"


def check_picture(picture, season, rating):
    words = [text.text for text in Picture(picture).find("text")]
    assert words[2:4] == [f"Season: {season}", f"Growing light, with the sun at least 10° high: {rating}"], words[:4]


# `high` has the model's high_minutes for each day of each month.
def check_report(report, garden, months, high):
    days = [day for month in months for day in high[month]]
    expected = [garden["name"], f"Season: {model.rating(days)}"]
    for month in months:
        expected.append(f"{MONTHS[month - 1]}: {model.rating(high[month])}")
        for kind in ["sunny", "dappled"]:
            if spells := model.spells(garden, datetime.date(2026, month, 15), kind):
                expected.append(f"  {kind} " + " ".join(f"{time_of_day(start)}-{time_of_day(end)}" for start, end in spells))

    groups = model.groups(garden)
    for name in sorted(groups, key=lambda name: -model.growing_light(days, without=name)[0]):
        number, count = groups[name]
        pieces = f", {count} pieces" if count >= 2 else ""
        expected.append(f"Without {name} ({number}){pieces}: {model.rating(days, without=name)}")
    assert report == "\n".join(expected) + "\n", (report, expected)


# Returns the classes of the garden's seasons.
def check(garden, *options):
    high = {month: [model.high_minutes(garden, date) for date in DATES if date.month == month] for month in range(1, 13)}
    classes = set()
    for season, months in SEASONS.items():
        rating = model.rating([day for month in months for day in high[month]])
        with checking(garden, season):
            check_picture(run(garden, *options, "--season", season), season, rating)
            check_report(run(garden, *options, "--season", season, "--report"), garden, months, high)
        classes.add(rating.split(",")[0])
    assert "Season" not in run(garden, *options)
    return classes


if __name__ == "__main__":
    with multiprocessing.Pool() as pool:
        classes = set().union(*pool.map(check, GARDENS, chunksize=1))
        pool.starmap(check, [(garden, "--by-name") for garden in SHARED_NAMES], chunksize=1)
    assert classes == {"full sun", "part sun", "part shade", "low light"}, classes

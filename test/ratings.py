#!/usr/bin/env python3
# Compares the ratings that the built program gives with model.py's.
import multiprocessing

import model
from gardens import GARDENS, SEASONS, run
from model import DATES
from picture import Picture


def check_picture(picture, season, rating):
    words = [text.text for text in Picture(picture).find("text")]
    assert words[2:4] == [f"Season: {season}", f"Growing light, with the sun at least 10° high: {rating}"], words[:4]


# Returns the classes of the garden's seasons.
def check(garden):
    high = {date: model.high_minutes(garden, date) for date in DATES}
    classes = set()
    for season, months in SEASONS.items():
        rating = model.rating([high[date] for date in DATES if date.month in months])
        try:
            check_picture(run(garden, "--season", season), season, rating)
        except AssertionError as error:
            raise AssertionError(garden["name"], season) from error
        classes.add(rating.split(",")[0])
    assert "Season" not in run(garden)
    return classes


if __name__ == "__main__":
    with multiprocessing.Pool() as pool:
        classes = set().union(*pool.map(check, GARDENS, chunksize=1))
    assert classes == {"full sun", "part sun", "part shade", "low light"}, classes

#!/usr/bin/env python3
# Checks that, whatever the names are, all the text in the finished SVG is on the page, and that
# none outside the sky chart runs into other text or a bar.
import itertools, multiprocessing

from gardens import GARDENS, run, site, tree
from lettering import CHARACTERS, box
from model import MONTHS
from picture import Picture, children, place


def overlap(a, b):
    return a[0] < b[1] and b[0] < a[1] and a[2] < b[3] and b[2] < a[3]


def corners(bar):
    start, end = place(bar), place(bar) + place(bar, "width", "height")
    return start.real, end.real, start.imag, end.imag


# Returns what doesn't fit.
def misfits(garden, options):
    picture = Picture(run(garden, *options))
    parents = [picture.root] + picture.rows()
    texts = [(text, box(picture, text)) for parent in parents for text in children(parent, "text")]
    found = [
        text.text
        for text, (left, right, top, bottom) in texts
        if not (0 < left and right < picture.width and 0 < top and bottom < picture.height)
    ]

    texts = [(text.text, area) for text, area in texts if "label" not in text.get("class")]
    bars = [corners(bar) for parent in parents for bar in children(parent, "rect") if bar.get("x")]
    found += [words for words, area in texts if any(overlap(area, bar) for bar in bars)]
    return found + [a for (a, area), (_, other) in itertools.combinations(texts, 2) if overlap(area, other)]


# One tree is the biggest taker, and two that mirror each other tie.
def named(name):
    trees = [tree(name, (east, -8), 14, 8, "evergreen") for east in [8, -8]]
    return [site(name, 51.5, *trees[:count]) for count in [1, 2]]


if __name__ == "__main__":
    names = ["WESTERN HEMLOCK GROUP", "COMMON HAWTHORN, MEADOW WALK (NORTH WEST)"]
    names += [character * 60 for character in CHARACTERS if character != " "]
    gardens = GARDENS + [garden for name in names for garden in named(name)]

    # No season takes more room than one whose months can't be written as ranges.
    longest = ["--season", ", ".join(reversed(MONTHS))]
    with multiprocessing.Pool() as pool:
        found = sum(pool.starmap(misfits, itertools.product(gardens, [[], longest])), [])
    assert not found, (len(found), found[:5])

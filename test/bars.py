#!/usr/bin/env python3
# Checks that the bars in the finished SVG show the figures that are printed in their rows, and that
# each figure is under its own heading. shadows.py checks the figures themselves.
import calendar, itertools

import model
from gardens import GARDENS, checking, run
from model import MONTHS
from picture import Picture, children, place, title

DAYS = dict(zip(MONTHS, calendar.mdays[1:]), Year=365)
ROUNDING = 0.2  # An edge is the sum of two numbers, and the scale is read from two more.


def minutes(figure):
    hours, rest = figure.replace(",", "").split(":")
    return 60 * int(hours) + int(rest)


def middle(bar):
    return place(bar) + place(bar, "width", "height") / 2


# The bars that are level with a text, by class, as their left and right edges.
def bars_beside(picture, text):
    level = [bar for bar in picture.find("rect") if bar.get("x") and abs(middle(bar).imag - place(text).imag) < 1]
    return {bar.get("class"): (place(bar).real, place(bar).real + float(bar.get("width"))) for bar in level}


# The minutes that are printed level with a text, by the nearest heading above each. They're in the
# file's order, which is how shadows.py reads them.
def figures_beside(picture, text):
    figures = {}
    for figure in picture.find("text", "end"):
        if figure.get("y") == text.get("y"):
            column = [each for each in picture.find("text", "quiet", "end") if each.get("x") == figure.get("x")]
            above = [each for each in column if place(each).imag < place(figure).imag]
            figures[max(above, key=lambda each: place(each).imag).text] = minutes(figure.text)
    return figures


def check_months(picture):
    scale = picture.find("text", "degrees", "middle")
    marks = {60 * int(mark.text[:-2]): place(mark).real for mark in scale if mark.text.endswith(" h")}
    longest = max(marks)
    x_of = lambda time: marks[0] + (marks[longest] - marks[0]) * time / longest
    assert all(abs(x - x_of(time)) < ROUNDING for time, x in marks.items())

    rows = [text for text in picture.find("text", "strong") if text.text in DAYS]
    assert [row.text for row in sorted(rows, key=lambda row: place(row).imag)] == list(DAYS)
    for row in rows:
        bars, figures, start = bars_beside(picture, row), figures_beside(picture, row), 0
        assert list(figures) == ["per day", "Sunny", "Dappled", "Shaded", "Daylight"]
        assert abs(figures["per day"] - figures["Sunny"] / DAYS[row.text]) <= 0.5
        assert figures["Sunny"] + figures["Dappled"] + figures["Shaded"] == figures["Daylight"]
        assert figures["Daylight"] <= longest * DAYS[row.text]
        for heading in ["Sunny", "Dappled", "Shaded"]:
            if figures[heading] > 0:
                end = start + figures[heading] / DAYS[row.text]
                left, right = bars.pop(heading.lower())
                assert abs(left - x_of(start)) < ROUNDING and abs(right - x_of(end)) < ROUNDING, (row.text, heading)
                start = end
        assert not bars, (row.text, bars)


def check_list(picture, garden):
    obstacles = {obstacle["name"]: obstacle for obstacle in garden["obstacles"]}
    initials = [text for text in picture.find("text", "degrees", "middle") if len(text.text) == 1]
    assert "".join(text.text for text in initials) == "JFMAMJJASOND"
    rows = picture.rows()
    heights, longest = [], None
    for row in rows:
        obstacle, [name] = obstacles.pop(title(row)), children(row, "text")
        heights.append(place(name).imag)
        bars, figures = bars_beside(picture, name), figures_beside(picture, name)
        assert list(figures) == ["Light", "More sun", "Less shade"]
        restored = figures["More sun"] + figures["Less shade"]
        assert figures["Light"] == restored // 2
        if restored > 0:
            [(kind, (left, right))] = bars.items()
            most, width = longest = longest or (restored, right - left)
            assert kind == ("taken most" if restored == most else "taken")
            assert width > 0 and abs(right - left - width * restored / most) < ROUNDING, name.text
        else:
            assert not bars

        if obstacle["type"] == "tree":
            for month, cell, initial in zip(range(1, 13), children(row, "rect"), initials, strict=True):
                assert (cell.get("class") == "bare") == model.is_bare(obstacle, month), (name.text, month)
                assert abs(middle(cell) - complex(place(initial).real, place(name).imag)) < 1
    assert not obstacles and heights == sorted(set(heights))


for garden, options in itertools.product(GARDENS, [[], ["--season", "Nov-Jan"]]):
    picture = Picture(run(garden, *options))
    with checking(garden, options):
        check_months(picture)
        check_list(picture, garden)

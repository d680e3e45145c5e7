#!/usr/bin/env python3
# Checks that each thing on the finished sky chart is where model.py says that it belongs.
import datetime, itertools, multiprocessing
from math import copysign, cos, degrees, radians, sin

import model
from gardens import GARDENS, checking, run, site, tree
from model import MONTHS, TILT
from picture import Picture, children, distance_to_path, place, points, title

ROUNDING = 0.1  # Pixels are written to one decimal place.
CHORD = 0.5  # A curve is drawn in straight steps.


def expect_same_curve(drawn, true, ends):
    assert abs(drawn[0] - true[0]) < ends and abs(drawn[-1] - true[-1]) < ends, (drawn, true[0], true[-1])
    assert all(distance_to_path(pixel, true) < CHORD for pixel in drawn[1:-1])
    assert all(distance_to_path(pixel, drawn) < max(CHORD, ends) for pixel in true)


def check_frame(picture):
    [sky] = picture.find("circle", "sky")
    assert (place(sky, "cx", "cy"), float(sky.get("r"))) == (picture.centre, picture.radius)
    for ring, altitude in zip(picture.find("circle", "grid"), range(10, 90, 10), strict=True):
        assert place(ring, "cx", "cy") == picture.centre
        assert abs(float(ring.get("r")) - abs(picture.pixel(radians(altitude), 0) - picture.centre)) < ROUNDING
    for tick, bearing in zip(picture.find("path", "tick"), range(0, 360, 10), strict=True):
        assert abs(points(tick.get("d"))[0] - picture.pixel(0, radians(bearing))) < ROUNDING

    bearings = {}
    for label in picture.find("text", "label", "compass") + picture.find("text", "label", "degrees"):
        altitude, bearing = map(degrees, picture.direction(place(label)))
        if altitude > 0:
            assert label.text == f"{altitude:.0f}°", (label.text, altitude)
        else:
            assert abs(place(label) - picture.centre) < picture.radius + 60
            bearings[label.text] = round(bearing, 1)
    assert bearings == {"N": 0, "E": 90, "S": 180, "W": 270} | {f"{n}°": n for n in range(0, 360, 30) if n % 90}


def check_hours(picture, latitude):
    hour_lines = {}
    for hour in range(24):
        suns = [model.sun_at(latitude, TILT * step / 500, hour) for step in range(-500, 501)]
        if visible := [picture.pixel(*sun) for sun in suns if sun[0] > 0]:
            hour_lines[f"{hour}h"] = visible

    # An hour line has 200 steps to each side of the equinox, so it may stop one step short of the rim.
    short = picture.radius * TILT / 200 + ROUNDING
    for path, line in zip(picture.find("path", "hour"), hour_lines.values(), strict=True):
        expect_same_curve(points(path.get("d")), line[:-1:10] + line[-1:], ends=short)

    labels = picture.find("text", "label", "time")
    assert sorted(label.text for label in labels) == sorted(hour_lines), [label.text for label in labels]
    for label in labels:
        gaps = {hour: min(abs(place(label) - pixel) for pixel in line) for hour, line in hour_lines.items()}
        assert min(gaps, key=gaps.get) == label.text and gaps[label.text] < 30, (label.text, gaps)


def check_arcs(picture, garden):
    labels = {label.text: place(label) for label in picture.find("text", "label", "month")}
    for month, arc in zip(range(1, 13), picture.find("g", "arc"), strict=True):
        date = datetime.date(2026, month, 15)
        assert title(arc) == f"{date:%B} 15"
        suns = model.suns(garden["latitude"], date)
        path = [picture.pixel(*sun) for sun in suns]
        lights = [model.light(model.shadows(garden, month, sun)) for sun in suns]

        # Each run of minutes in one light has a stroke, which reaches the start of the next.
        strokes, first = iter(children(arc, "path")), 0
        for light, minutes in itertools.groupby(lights):
            size = len(list(minutes))
            for kind in [light, "dapples"] if light == "dappled" else [light]:
                stroke = next(strokes)
                assert stroke.get("class") == kind, (date, first, kind)
                expect_same_curve(points(stroke.get("d")), path[first : first + size + 1], ends=ROUNDING)
            first += size
        assert next(strokes, None) is None, date

        # A month is named on its arc, or outside the rim at sunrise until June and at sunset after.
        if suns:
            label = labels.pop(MONTHS[month - 1])
            gap = abs(label - picture.centre) - picture.radius
            _, bearing = suns[0 if month <= 6 else -1]
            is_at_end = len(suns) < 1440 and 0 < gap < 30 and abs(label - picture.beyond_rim(bearing, gap)) < ROUNDING
            assert is_at_end or distance_to_path(label, path) < ROUNDING, (date, label)
    assert not labels


def check(garden):
    picture = Picture(run(garden))
    with checking(garden):
        check_frame(picture)
        check_hours(picture, garden["latitude"])
        check_arcs(picture, garden)


# Tiny crowns are where the hours' and months' labels would be, so those have to make way.
def crowded_garden(latitude):
    places = [model.sun_at(latitude, copysign(1.17 * TILT, latitude), hour) for hour in range(24)]
    places += [(0.002, radians(bearing)) for bearing in range(0, 360, 8)]
    crowns = [
        tree("Speck", (100 * cos(up) * sin(bearing), 100 * cos(up) * cos(bearing)), 100 * sin(up) + 0.1, 0.2, "never", crown_base=100 * sin(up) - 0.1)
        for up, bearing in places
        if up > 0.001
    ]
    return site(f"Crowded at {latitude}", latitude, *crowns)


if __name__ == "__main__":
    fields = [site(f"A field at {latitude}", latitude) for latitude in range(-84, 90, 12)]
    crowded = [crowded_garden(latitude) for latitude in [-67, -34, 5, 22, 51.5, 90]]
    with multiprocessing.Pool() as pool:
        pool.map(check, GARDENS + fields + crowded, chunksize=1)

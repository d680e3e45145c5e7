#!/usr/bin/env python3
# Compares the built program with a slow model that works the other way around. It casts each
# obstacle's shadow on the ground, sees whether that covers the spot, and finds each credit by
# leaving the obstacle out.
import collections, datetime, json, os, pathlib, subprocess
import xml.etree.ElementTree as xml
from math import asin, atan2, cos, hypot, radians, sin, tan

MONTHS = "Jan Feb Mar Apr May Jun Jul Aug Sep Oct Nov Dec".split()


def suns(latitude, date):
    n = (date - datetime.date(2000, 1, 1)).days
    g = radians(357.528 + 0.9856003 * n)
    longitude = radians(280.460 + 0.9856474 * n + 1.915 * sin(g) + 0.020 * sin(2 * g))
    d, p = asin(sin(radians(23.44)) * sin(longitude)), radians(latitude)
    for minute in range(1440):
        h = radians((minute + 0.5 - 720) / 4)
        altitude = asin(sin(p) * sin(d) + cos(p) * cos(d) * cos(h))
        from_south = atan2(sin(h), cos(h) * sin(p) - tan(d) * cos(p))
        if altitude > 0:
            yield altitude, sin(from_south), cos(from_south)  # Shadows point this way.


def in_polygon(corners, x, y):
    inside = False
    for (ax, ay), (bx, by) in zip(corners, corners[1:] + corners[:1]):
        if (ay > y) != (by > y) and x < ax + (bx - ax) * (y - ay) / (by - ay):
            inside = not inside
    return inside


def shadow_covers(obstacle, x, y, altitude, east, north):
    height, stretch = obstacle["height"], 1 / tan(altitude)
    if obstacle["type"] == "tree":
        base, radius = obstacle.get("crown_base", height / 3), obstacle["spread"] / 2
        dx, dy = x - obstacle["at"][0], y - obstacle["at"][1]
        along = dx * east + dy * north - stretch * (base + height) / 2
        half_length = hypot(radius, stretch * (height - base) / 2)
        return hypot(along / half_length, (dx * north - dy * east) / radius) < 1
    corners = obstacle.get("corners") or [obstacle["from"], obstacle["to"]]
    tip = lambda c: (c[0] + east * height * stretch, c[1] + north * height * stretch)
    sides = zip(corners, corners[1:] + corners[:1])
    return any(in_polygon([a, b, tip(b), tip(a)], x, y) for a, b in sides)


def is_bare(obstacle, month):
    if obstacle.get("leaves", "evergreen") == "evergreen":
        return False
    first, last = (MONTHS.index(name) for name in obstacle["leaves"].split("-"))
    return not first <= month <= last


def light(shadows):
    if not shadows:
        return "sunny"
    return "dappled" if all(bare for _, bare in shadows) else "shaded"


def run(garden, *options):
    command = [os.environ["PROGRAM"], "-", *options]
    return subprocess.check_output(command, input=json.dumps(garden), encoding="utf-8")


def check(garden):
    rows, year = [], collections.Counter()
    for number in range(365):
        date = datetime.date(2026, 1, 1) + datetime.timedelta(number)
        day = collections.Counter()
        for sun in suns(garden["latitude"], date):
            shadows = tuple(
                (obstacle["name"], is_bare(obstacle, date.month - 1))
                for obstacle in garden["obstacles"]
                if shadow_covers(obstacle, *garden["spot"], *sun)
            )
            day[light(shadows)] += 1
            year[shadows] += 1
        figures = [sum(day.values()), day["sunny"], day["dappled"], day["shaded"]]
        rows.append(",".join(map(str, [MONTHS[date.month - 1], date.day, *figures])))
    for found, expected in zip(run(garden, "--days").splitlines()[1:], rows, strict=True):
        assert found == expected, (found, expected)

    def minutes(kind, without=None):
        return sum(n for shadows, n in year.items() if light([s for s in shadows if s[0] != without]) == kind)

    words = [text.text for text in xml.fromstring(run(garden)).findall(".//{*}text")]
    restored = {}
    for name in (obstacle["name"] for obstacle in garden["obstacles"]):
        sun = minutes("sunny", name) - minutes("sunny")
        restored[name] = sun + (minutes("dappled", name) - minutes("dappled")) / 2
        figures = [int(restored[name]), sun, minutes("shaded") - minutes("shaded", name)]
        found = words[words.index(name) + 1:][:3]
        assert found == [f"{n // 60:,}:{n % 60:02}" for n in figures], (name, found, figures)
    assert f"{max(restored, key=restored.get)} takes away the most light" in words


london = json.loads((pathlib.Path(__file__).parent / "../examples/london.json").read_text())
check(london)
check({**london, "latitude": -19.3, "spot": [1.3, -0.7]})  # This is in the tropics, under the oak.

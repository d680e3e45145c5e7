# A slow model of the light at a spot, which works the other way around from the program. It casts
# each obstacle's shadow on the ground, and sees whether that covers the spot.
import datetime
from collections import Counter
from fractions import Fraction
from math import asin, atan2, cos, hypot, pi, radians, sin, tan

MONTHS = "Jan Feb Mar Apr May Jun Jul Aug Sep Oct Nov Dec".split()
DATES = [datetime.date(2026, 1, 1) + datetime.timedelta(number) for number in range(365)]
TILT = radians(23.44)


def declination(date):
    n = (date - datetime.date(2000, 1, 1)).days
    g = radians(357.528 + 0.9856003 * n)
    longitude = radians(280.460 + 0.9856474 * n + 1.915 * sin(g) + 0.020 * sin(2 * g))
    return asin(sin(TILT) * sin(longitude))


# The sun's altitude, and its bearing clockwise from north, in radians.
def sun_at(latitude, d, hour):
    p, h = radians(latitude), radians(15 * (hour - 12))
    altitude = asin(sin(p) * sin(d) + cos(p) * cos(d) * cos(h))
    return altitude, pi + atan2(sin(h), cos(h) * sin(p) - tan(d) * cos(p))


# The sun in the middle of each minute of daylight, by the minutes since midnight.
def suns_by_minute(latitude, date):
    d = declination(date)
    all_day = (sun_at(latitude, d, (minute + 0.5) / 60) for minute in range(1440))
    return {minute: (altitude, bearing) for minute, (altitude, bearing) in enumerate(all_day) if altitude > 0}


def suns(latitude, date):
    return list(suns_by_minute(latitude, date).values())


def in_polygon(corners, x, y):
    inside = False
    for (ax, ay), (bx, by) in zip(corners, corners[1:] + corners[:1]):
        if (ay > y) != (by > y) and x < ax + (bx - ax) * (y - ay) / (by - ay):
            inside = not inside
    return inside


def shadow_covers(obstacle, spot, sun):
    (x, y), (altitude, bearing) = spot, sun
    east, north = -sin(bearing), -cos(bearing)  # Shadows point this way.
    height, stretch = obstacle["height"], 1 / tan(altitude)
    if obstacle["type"] == "tree":
        base, radius = obstacle.get("crown_base", height / 3), obstacle["spread"] / 2
        dx, dy = x - obstacle["at"][0], y - obstacle["at"][1]
        along = dx * east + dy * north - stretch * (base + height) / 2
        half_length = hypot(radius, stretch * (height - base) / 2)
        return hypot(along / half_length, (dx * north - dy * east) / radius) < 1
    corners = obstacle.get("corners") or [obstacle["from"], obstacle["to"]]
    tip = lambda c: (c[0] + east * height * stretch, c[1] + north * height * stretch)
    sides = zip(corners, corners[1:] + corners[:1])
    return any(in_polygon([a, b, tip(b), tip(a)], x, y) for a, b in sides)


# Months are numbered from 1.
def is_bare(obstacle, month):
    leaves = obstacle.get("leaves", "evergreen")
    if leaves in ("evergreen", "never"):
        return leaves == "never"
    for span in leaves.split(", "):
        first, last = MONTHS.index(span[:3]) + 1, MONTHS.index(span[-3:]) + 1
        if first <= month <= last or (last < first and not last < month < first):
            return False
    return True


# The name of each obstacle whose shadow covers the spot, and whether it's a bare tree.
def shadows(garden, month, sun):
    return tuple(
        (obstacle["name"], is_bare(obstacle, month))
        for obstacle in garden["obstacles"]
        if shadow_covers(obstacle, garden["spot"], sun)
    )


# Obstacles that share a name are removed together, as with --by-name. This gives each name its group's
# number and count of pieces, in the order of the numbers.
def groups(garden):
    names = [obstacle["name"] for obstacle in garden["obstacles"]]
    return {name: (names.index(name) + 1, names.count(name)) for name in names}


def light(shadows):
    if not shadows:
        return "sunny"
    return "dappled" if all(bare for _, bare in shadows) else "shaded"


# Counts a day's minutes of high sun, by whether they're after noon and by the shadows on the spot.
def high_minutes(garden, date):
    return Counter(
        (minute >= 12 * 60, shadows(garden, date.month, sun))
        for minute, sun in suns_by_minute(garden["latitude"], date).items()
        if sun[0] >= radians(10)
    )


# The average minutes of growing light, all day and after noon. `days` has each day's high_minutes.
def growing_light(days, without=None):
    all_day = after_noon = Fraction(0)
    for (is_after_noon, cast), count in sum(days, Counter()).items():
        kind = light([shadow for shadow in cast if shadow[0] != without])
        minutes = count * {"sunny": 1, "dappled": Fraction(1, 2), "shaded": 0}[kind]
        all_day += minutes
        after_noon += minutes if is_after_noon else 0
    return all_day / len(days), after_noon / len(days)


def rating(days, without=None):
    all_day, after_noon = growing_light(days, without)
    hours = all_day / 60
    kind = "full sun" if hours >= 6 else "part sun" if hours >= 4 else "part shade" if hours >= 2 else "low light"
    hours_and_minutes = lambda minutes: f"{minutes // 60}:{int(minutes) % 60:02}"
    return f"{kind}, {hours_and_minutes(all_day)} a day, {hours_and_minutes(after_noon)} after noon"


# The start and end of each spell of one kind of light, in minutes since midnight.
def spells(garden, date, kind):
    lit = {
        minute
        for minute, sun in suns_by_minute(garden["latitude"], date).items()
        if light(shadows(garden, date.month, sun)) == kind
    }
    starts = sorted(minute for minute in lit if minute - 1 not in lit)
    ends = sorted(minute + 1 for minute in lit if minute + 1 not in lit)
    return list(zip(starts, ends))

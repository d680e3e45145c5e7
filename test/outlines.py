#!/usr/bin/env python3
# Checks that each outline in the finished SVG covers just the sky that its obstacle hides, and that
# each obstacle's number is on its own outline.
import cmath, multiprocessing, random, sys
from math import atan2, cos, hypot, pi, sin

import model
from gardens import GARDENS, SHARED_NAMES, building, checking, run, site, tree, wall
from picture import Picture, children, distance_to_path, is_filled, loops, place, points, title

EDGE = 1  # An outline is drawn in straight steps, so it may be off by up to a pixel.


def colour(obstacle):
    if obstacle["type"] != "tree":
        return obstacle["type"]
    return "deciduous" if any(model.is_bare(obstacle, month) for month in range(1, 13)) else "evergreen"


def check_outline(picture, drawn, obstacle, spot):
    assert (title(drawn), drawn.get("class")) == (obstacle["name"], f"obstacle {colour(obstacle)}")
    [edge], [body] = children(drawn, "path", "edge"), children(drawn, "path", "body")
    assert edge.get("d") == body.get("d")
    outline = loops(body.get("d"))

    # These cover the whole sky, and both sides of the edge, where a small slip would show.
    spiral = [picture.centre + cmath.rect(picture.radius * (n / 300) ** 0.5, 2.4 * n) for n in range(300)]
    corners = [pixel for loop in outline for pixel in loop]
    beside = [pixel + cmath.rect(2 * EDGE, n) for n, pixel in enumerate(corners[:: len(corners) // 100 + 1])]
    for pixel in spiral + beside:
        sun = picture.direction(pixel)
        if is_filled(outline, pixel) != (sun[0] > 0 and model.shadow_covers(obstacle, spot, sun)):
            assert any(distance_to_path(pixel, loop) < EDGE for loop in outline), (obstacle, pixel)

    if obstacle["type"] == "tree":
        east, north = obstacle["at"][0] - spot[0], obstacle["at"][1] - spot[1]
        middle = (obstacle.get("crown_base", obstacle["height"] / 3) + obstacle["height"]) / 2
        [trunk] = children(drawn, "path", "trunk")
        for pixel, altitude in zip(points(trunk.get("d")), [0, atan2(middle, hypot(east, north))], strict=True):
            assert abs(pixel - picture.pixel(altitude, atan2(east, north))) < 0.1, obstacle
    return outline


# Returns how many of the obstacles have a number.
def check_obstacles(picture, garden):
    pairs = zip(picture.find("g", "obstacle"), garden["obstacles"], strict=True)
    outlines = [check_outline(picture, drawn, obstacle, garden["spot"]) for drawn, obstacle in pairs]
    numbers = []
    for badge in picture.find("g", "badge"):
        [text], [disc] = children(badge, "text"), children(badge, "rect")
        index, pixel = int(text.text) - 1, place(text)
        obstacle, outline = garden["obstacles"][index], outlines[index]
        assert badge.get("class") == f"badge {colour(obstacle)}"
        assert abs(place(disc) + place(disc, "width", "height") / 2 - pixel) < 0.2
        assert is_filled(outline, pixel) or any(distance_to_path(pixel, loop) < EDGE for loop in outline), obstacle
        numbers.append(index)
    assert len(set(numbers)) == len(numbers)
    return len(numbers)


def check(garden):
    with checking(garden):
        return check_obstacles(Picture(run(garden)), garden)


# By name, the outlines are the same, and each number is on a piece of its group, in that piece's colour.
def check_by_name(garden):
    picture, apart = Picture(run(garden, "--by-name")), Picture(run(garden))
    assert picture.markup("g", "obstacle") == apart.markup("g", "obstacle")

    groups, pieces = model.groups(garden), []
    for drawn, obstacle in zip(picture.find("g", "obstacle"), garden["obstacles"], strict=True):
        face = str(groups[obstacle["name"]][0]), f"badge {colour(obstacle)}"
        pieces.append((face, loops(children(drawn, "path", "body")[0].get("d"))))
    faces = []
    for badge in picture.find("g", "badge"):
        [text] = children(badge, "text")
        faces.append((text.text, badge.get("class")))
        assert any(face == faces[-1] and is_filled(outline, place(text)) for face, outline in pieces), faces
    assert sorted(faces) == sorted(face for face, _ in pieces), garden["name"]


# Each obstacle is there three times, so that its number is crowded out of its first place.
def random_garden(seed):
    rng = random.Random(seed)
    length = lambda: 0.3 * 200 ** rng.random()
    polar = lambda distance, angle: (distance * sin(angle), distance * cos(angle))
    bearing, height = rng.uniform(0, 2 * pi), length()
    span = rng.uniform(-3.1, 3.1)  # A wall that spanned half a turn would stand on the spot, and be refused.

    # The building has a notch, and lies wholly to one side of the spot.
    near = length()
    corners = [polar(near * far, bearing + turn) for far, turn in [(1, -0.6), (1.5, 0), (1, 0.6), (3, 0.1)]]
    obstacles = [
        tree("Tree", polar(length(), rng.uniform(0, 2 * pi)), height, length(), "never", crown_base=height * rng.random()),
        wall("Wall", polar(length(), bearing + 2), polar(length(), bearing + 2 + span), length()),
        building("Building", corners[:: rng.choice([1, -1])], length()),
    ]
    return site(f"Seed {seed}", rng.uniform(-90, 90), *obstacles * 3)


if __name__ == "__main__":
    count = int(sys.argv[1]) if len(sys.argv) > 1 else 60
    with multiprocessing.Pool() as pool:
        numbered = pool.map(check, GARDENS, chunksize=1)
        assert numbered == [len(garden["obstacles"]) for garden in GARDENS], numbered
        pool.map(check_by_name, SHARED_NAMES, chunksize=1)
        pool.map(check, map(random_garden, range(count)), chunksize=1)

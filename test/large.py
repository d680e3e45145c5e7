#!/usr/bin/env python3
# A garden has no limit on its size, so this tries a wooded estate of 1,500 obstacles.
import pathlib, random, sys

from gardens import building, run, tree, wall
from picture import Picture, children, place


# The pieces of each name are far apart in the file. The shapes don't depend on the names.
def estate(count, name_count):
    rng = random.Random(1)

    def obstacle(index):
        x, y = (rng.choice([-1, 1]) * rng.uniform(8, 400) for _ in range(2))
        name, height = f"Plot {index % name_count}", rng.uniform(2, 20)
        return [
            tree(name, (x, y), height, 7, "May-Oct"),
            wall(name, (x, y), (x + 5, y + 2), height),
            building(name, [(x, y), (x + 6, y), (x + 6, y + 6), (x, y + 6)], height),
        ][index % 3]

    return {"latitude": 45, "obstacles": [obstacle(index) for index in range(count)]}


def check_picture(garden, name_count, *options):
    run(garden, *options, "-o", "estate.svg")
    picture = Picture(pathlib.Path("estate.svg").read_text(encoding="utf-8"))
    names = [text.text for row in picture.rows() for text in children(row, "text")]
    assert sorted(names) == sorted(f"Plot {index}" for index in range(name_count))

    # The page is just long enough for the list, so no row is cut off.
    for text in picture.texts():
        assert 0 < place(text).real < picture.width and 0 < place(text).imag < picture.height, text.text
    assert picture.height - max(place(text).imag for text in picture.find("text")) < 100


# What the report lists, without the ratings. One month keeps this quick.
def removals(garden, *options):
    lines = run(garden, *options, "--report", "--season", "Jun").splitlines()
    return sorted(line.split(":")[0] for line in lines if line.startswith("Without "))


def check_apart(count):
    garden = estate(count, count)
    check_picture(garden, count)
    assert removals(garden) == sorted(f"Without Plot {index} ({index + 1})" for index in range(count))


def check_by_name(count, name_count):
    garden = estate(count, name_count)
    check_picture(garden, name_count, "--by-name")
    assert removals(garden, "--by-name") == sorted(
        f"Without Plot {index} ({index + 1}), {len(range(index, count, name_count))} pieces" for index in range(name_count)
    )


if __name__ == "__main__":
    count = int(sys.argv[1]) if len(sys.argv) > 1 else 1500
    check_apart(count)
    check_by_name(count, count // 3)

# The gardens on which scripts compare the built program with model.py.
import contextlib, json, os, pathlib, subprocess


def run(garden, *options):
    command = [os.environ["PROGRAM"], "-", *options]
    return subprocess.check_output(command, input=json.dumps(garden), encoding="utf-8")


# Names the garden, and any details of the case, if a check inside the block fails.
@contextlib.contextmanager
def checking(garden, *details):
    try:
        yield
    except AssertionError as error:
        raise AssertionError(garden["name"], *details) from error


def site(name, latitude, *obstacles, spot=(0, 0)):
    return {"name": name, "latitude": latitude, "spot": spot, "obstacles": obstacles}


def wall(name, start, end, height):
    return {"type": "wall", "name": name, "from": start, "to": end, "height": height}


def building(name, corners, height):
    return {"type": "building", "name": name, "corners": corners, "height": height}


def tree(name, at, height, spread, leaves, **more):
    return {"type": "tree", "name": name, "at": at, "height": height, "spread": spread, "leaves": leaves, **more}


london = json.loads((pathlib.Path(__file__).parent / "../examples/london.json").read_text())

# It opens to the north, and its corners go clockwise.
horseshoe = [(-7, 6), (-3, 6), (-3, -2), (4, -2), (4, 9), (8, 9), (8, -6), (-7, -6)]

GARDENS = [
    london,
    {**london, "name": "In the tropics, under the oak", "latitude": -19.3, "spot": [1.3, -0.7]},
    site(
        "A courtyard in Sydney, with leaves over the new year",
        -33.9,
        building("Cloister", horseshoe, 3.1),
        tree("Plane", (1, 8), 12, 7, "Oct-Apr"),
        tree("Snag", (-2, 6.5), 9, 4, "never"),
        tree("Fig", (3, 3), 6, 3, "Dec-Jan, Mar, Jul-Aug", crown_base=0),
        spot=(0.3, 0.4),
    ),
    site(
        "A row of bare trees, on the equator",
        0,
        tree("Near snag", (6, 0.5), 7, 5, "never"),
        tree("Far snag", (12, -1), 15, 9, "never"),
    ),
    # A day is the same on both sides of noon, so mirror images take the same light.
    site(
        "A tie of two",
        40,
        tree("Sapling", (0, -3), 4, 1, "May-Sep"),
        wall("East wall", (3, -4), (3, 5), 2.5),
        wall("West wall", (-3, -4), (-3, 5), 2.5),
    ),
    site(
        "A tie of four, at the South Pole",
        -90,
        *(wall(f"Screen {n}", (x, y), (-y, x), 0.5) for n, (x, y) in enumerate([(3, 3), (-3, 3), (-3, -3), (3, -3)])),
    ),
    site(
        "Two walls that hide the same sky",
        23.44,
        wall("Near wall", (-2, -1), (3, -2), 2),
        wall("Far wall", (-4, -2), (6, -4), 4),
    ),
    site("A wall that takes nothing", 60, wall("North wall", (-1, 5), (1, 5), 9)),
    site(
        "Midnight sun and polar night",
        78.2,
        building("Hut", [(-3, 4), (2, 4), (2, 6), (-1, 6), (-1, 9), (-3, 9)], 2.7),
        tree("Willow", (1, -3), 1.5, 2, "Jun-Aug"),
    ),
    site("The North Pole", 90, wall("Windbreak", (-4, 1), (2, 5), 1.2), tree("Mast", (5, -5), 4, 3, "Nov-May")),
]

# These are for --by-name. Their pieces hide the same sky as one another, and as other groups do.
SHARED_NAMES = [
    site(
        "A hedge behind a fence",
        51.5,
        wall("Fence", (-4, -3), (4, -3), 1.8),
        wall("Fence", (4, -3), (4, 5), 1.8),
        *(tree("Hedge", (east, -4), 4.5, 3, "Apr-Oct", crown_base=0) for east in [-3, -1.5, 0, 1.5, 3]),
        tree("Pear", (-6, -2), 7, 4, "May-Oct"),
        wall("Fence", (-4, 5), (-4, -3), 1.8),
    ),
    site(
        "Pieces of every type, in the south",
        -36.8,
        tree("Next door", (1, 4), 8, 6, "never"),
        tree("Ours", (-2, 3), 6, 4, "Oct-Apr"),
        building("Next door", [(-1, 6), (7, 6), (7, 11), (-1, 11)], 7),
        tree("ours", (-5, 1), 5, 3, "evergreen"),
        wall("Next door", (3, -3), (3, 6), 2.2),
        tree("Ours", (-3, 5), 9, 5, "Dec-Feb"),
    ),
    site(
        "Two groups that tie, though no one piece takes anything",
        40,
        *(wall(name, (x * far, -4 * far), (x * far, 5 * far), 2.5 * far) for far in [1, 2] for name, x in [("West", -3), ("East", 3)]),
    ),
]

# Each is written as the picture shows it, with the numbers of its months.
SEASONS = {
    "Apr-Sep": [4, 5, 6, 7, 8, 9],
    "Nov-Jan": [11, 12, 1],
    "Oct, Feb-Mar, Jun": [10, 2, 3, 6],
    "Jan-Dec": list(range(1, 13)),
}

# Reads words and places off a finished SVG. Pixels are complex numbers, x + yj, where y grows downward.
import cmath, re
import xml.etree.ElementTree as xml
from math import atan, pi, tan


class Picture:
    def __init__(self, svg):
        self.root = xml.fromstring(svg)

        # Places are read as they're written, so nothing may move them or change what's filled.
        assert not re.search(r"\b(transform|fill-rule|clip-path)\s*[=:]", svg)
        assert self.root.get("viewBox") == f"0 0 {self.root.get('width')} {self.root.get('height')}"
        self.width, self.height = float(self.root.get("width")), float(self.root.get("height"))
        [horizon] = self.find("circle", "horizon")
        self.centre, self.radius = place(horizon, "cx", "cy"), float(horizon.get("r"))

    # The elements that aren't in a <g>.
    def find(self, tag, *classes):
        return children(self.root, tag, *classes)

    # Those elements as they're written, to compare them with another picture's.
    def markup(self, tag, *classes):
        return [xml.tostring(each) for each in self.find(tag, *classes)]

    # The rows of the list of obstacles, each with its number, name and months in leaf.
    def rows(self):
        return [each for each in self.find("g") if each.get("class") is None]

    # Every <text> element in the file's order, including those in a <g>.
    def texts(self):
        return self.root.findall(".//{*}text")

    def words(self):
        return [text.text for text in self.texts()]

    # The chart is stereographic, with north at the top and east on the right.
    def pixel(self, altitude, bearing):
        return self.centre + cmath.rect(self.radius * tan(pi / 4 - altitude / 2), bearing - pi / 2)

    # The altitude and bearing that a pixel stands for. Outside the rim, the altitude is negative.
    def direction(self, pixel):
        distance, angle = cmath.polar(pixel - self.centre)
        return pi / 2 - 2 * atan(distance / self.radius), (angle + pi / 2) % (2 * pi)

    def beyond_rim(self, bearing, gap):
        return self.centre + cmath.rect(self.radius + gap, bearing - pi / 2)


def children(parent, tag, *classes):
    return [each for each in parent.findall("{*}" + tag) if set(classes) <= set(each.get("class", "").split())]


def title(element):
    return element.find("{*}title").text


def place(element, x="x", y="y"):
    return complex(float(element.get(x)), float(element.get(y)))


def points(data):
    return [complex(float(x), float(y)) for x, y in re.findall(r"[ML](-?[\d.]+) (-?[\d.]+)", data)]


def distance_to_path(pixel, path):
    def to_step(a, b):
        along = 0 if a == b else min(1, max(0, ((pixel - a) / (b - a)).real))
        return abs(a + (b - a) * along - pixel)

    return min(to_step(a, b) for a, b in zip(path, path[1:] or path))


def loops(data):
    return [points(loop) for loop in data.split("Z")[:-1]]


# SVG's nonzero rule.
def is_filled(loops, pixel):
    winding = 0
    for loop in loops:
        for a, b in zip(loop, loop[1:] + loop[:1]):
            if (a.imag <= pixel.imag) != (b.imag <= pixel.imag):
                if pixel.real < a.real + (b - a).real * (pixel - a).imag / (b - a).imag:
                    winding += 1 if a.imag < b.imag else -1
    return winding != 0

#!/usr/bin/env python3
# Checks that the text in the finished SVG fits its place.
from gardens import run, site, tree
from lettering import box
from picture import Picture, children

picture = Picture(run(site("Capitals", 51.5, tree("WESTERN HEMLOCK GROUP", (8, -8), 14, 8, "evergreen"))))
[row] = [group for group in picture.find("g") if group.get("class") is None]
[name], january = children(row, "text"), children(row, "rect")[0]
assert box(picture, name)[1] < float(january.get("x")), (box(picture, name), january.attrib)

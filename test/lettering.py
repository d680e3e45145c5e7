# Measures text as Arial sets it, without kerning. Helvetica has the same widths for ASCII.
import re

CHARACTERS = [*map(chr, range(32, 127)), *"°…—ÄÉÖÜÆŒßäéöüæœ", *map(chr, range(ord("А"), ord("я") + 1))]

# Their widths, in hundredths of the font's size.
REGULAR = [
    28, 28, 35, 56, 56, 89, 67, 19, 33, 33, 39, 58, 28, 33, 28, 28, 56, 56, 56, 56, 56, 56, 56, 56, 56, 56, 28, 28,
    58, 58, 58, 56, 102, 67, 67, 72, 72, 67, 61, 78, 72, 28, 50, 67, 56, 83, 72, 78, 67, 78, 72, 67, 61, 72, 67, 94,
    67, 67, 61, 28, 28, 28, 47, 56, 33, 56, 56, 50, 56, 56, 28, 56, 56, 22, 22, 50, 22, 83, 56, 56, 56, 56, 33, 50,
    28, 56, 50, 72, 50, 50, 50, 33, 26, 33, 58, 40, 100, 100, 67, 67, 78, 72, 100, 100, 61, 56, 56, 56, 56, 89, 94,
    67, 66, 67, 54, 68, 67, 92, 60, 72, 72, 58, 66, 83, 72, 78, 72, 67, 72, 61, 64, 76, 67, 74, 67, 92, 94, 79, 89,
    66, 72, 101, 72, 56, 57, 53, 36, 58, 56, 67, 46, 56, 56, 44, 58, 69, 55, 56, 54, 56, 50, 46, 50, 82, 50, 57, 52,
    80, 82, 62, 72, 52, 51, 75, 54,
]
BOLD = [
    28, 33, 47, 56, 56, 89, 72, 24, 33, 33, 39, 58, 28, 33, 28, 28, 56, 56, 56, 56, 56, 56, 56, 56, 56, 56, 33, 33,
    58, 58, 58, 61, 98, 72, 72, 72, 72, 67, 61, 78, 72, 28, 56, 72, 61, 83, 72, 78, 67, 78, 72, 67, 61, 72, 67, 94,
    67, 67, 61, 33, 28, 33, 58, 56, 33, 56, 61, 56, 61, 56, 33, 61, 61, 28, 28, 56, 28, 89, 61, 61, 61, 61, 39, 56,
    33, 61, 56, 78, 56, 56, 50, 39, 28, 39, 58, 40, 100, 100, 72, 67, 78, 72, 100, 100, 61, 56, 56, 61, 61, 89, 94,
    72, 72, 72, 57, 71, 67, 90, 63, 72, 72, 61, 70, 83, 72, 78, 72, 67, 72, 61, 62, 85, 67, 73, 70, 100, 102, 87,
    98, 72, 71, 103, 72, 56, 62, 61, 42, 63, 56, 71, 50, 61, 61, 50, 64, 74, 60, 61, 60, 61, 56, 49, 56, 88, 56, 61,
    58, 83, 84, 73, 85, 61, 55, 85, 58,
]


# The left, right, top and bottom of a <text> element. The last rule for each property wins.
def box(picture, text):
    classes = text.get("class").split()
    rules = [
        body
        for selectors, body in re.findall(r"(.+) \{(.+)\}", picture.root.find("{*}style").text)
        if any(selector == "text" or selector[1:] in classes for selector in selectors.split(", "))
    ]
    style = ";".join(rules + [text.get("style", "")])
    size = float(re.findall(r"font(?:-size)?: ([\d.]+)px", style)[-1])
    widths = dict(zip(CHARACTERS, BOLD if "bold" in style else REGULAR, strict=True))
    width = size * sum(widths[character] for character in text.text) / 100
    share = 1 if "text-anchor: end" in style else 0.5 if "text-anchor: middle" in style else 0
    left, y = float(text.get("x")) - share * width, float(text.get("y"))
    return left, left + width, y - size / 2, y + size / 2

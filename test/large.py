#!/usr/bin/env python3
# A garden has no limit on its size, so this tries a wooded estate of 1,500 obstacles.
import json, os, random, subprocess, sys
import xml.etree.ElementTree as xml

count = int(sys.argv[1]) if len(sys.argv) > 1 else 1500
random.seed(1)


def obstacle(number):
    x, y = (random.choice([-1, 1]) * random.uniform(8, 400) for _ in range(2))
    shape = [
        {"type": "tree", "at": [x, y], "spread": 7, "leaves": "May-Oct"},
        {"type": "wall", "from": [x, y], "to": [x + 5, y + 2]},
        {"type": "building", "corners": [[x, y], [x + 6, y], [x + 6, y + 6], [x, y + 6]]},
    ][number % 3]
    return {"name": f"Plot {number}", "height": random.uniform(2, 20), **shape}


with open("estate.json", "w") as file:
    json.dump({"latitude": 45, "obstacles": [obstacle(number) for number in range(count)]}, file)
subprocess.run([os.environ["PROGRAM"], "estate.json", "-o", "estate.svg"], check=True)
page = xml.parse("estate.svg").getroot()
words = {text.text for text in page.findall(".//{*}text")}
assert all(f"Plot {number}" in words for number in range(count))

# The page has to grow with the list, or the last rows would be cut off.
for text in page.findall(".//{*}text"):
    assert 0 < float(text.get("x")) < float(page.get("width")), text.text
    assert 0 < float(text.get("y")) < float(page.get("height")), text.text

# The report has every obstacle too. One month keeps this quick.
command = [os.environ["PROGRAM"], "estate.json", "--report", "--season", "Jun"]
lines = subprocess.check_output(command, encoding="utf-8").splitlines()
listed = [line.split(":")[0] for line in lines if line.startswith("Without ")]
assert sorted(listed) == sorted(f"Without Plot {number} ({number + 1})" for number in range(count))

# By name, each line has three pieces that are far apart in the file, and the page shrinks to the list.
with open("estate.json") as file:
    estate = json.load(file)
line_count = count // 3
for number, piece in enumerate(estate["obstacles"]):
    piece["name"] = f"Plot {number % line_count}"
with open("estate.json", "w") as file:
    json.dump(estate, file)
lines = subprocess.check_output([*command, "--by-name"], encoding="utf-8").splitlines()
listed = [line.split(":")[0] for line in lines if line.startswith("Without ")]
pieces = lambda number: len(range(number, count, line_count))
assert sorted(listed) == sorted(f"Without Plot {n} ({n + 1}), {pieces(n)} pieces" for n in range(line_count))

subprocess.run([os.environ["PROGRAM"], "estate.json", "--by-name", "-o", "estate.svg"], check=True)
page = xml.parse("estate.svg").getroot()
names = [text.text for text in page.findall("{*}g/{*}text") if text.text.startswith("Plot ")]
assert sorted(names) == sorted(f"Plot {number}" for number in range(line_count))
assert 0 < float(page.get("height")) - max(float(text.get("y")) for text in page.findall("{*}text")) < 100

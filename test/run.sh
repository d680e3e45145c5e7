#!/bin/sh
# Runs the built program, $PROGRAM, on real files. It starts in an empty folder.
set -eu

london="$(dirname "$0")/../examples/london.json"

"$PROGRAM" "$london" -o chart.svg
python3 -c 'import xml.dom.minidom as xml; xml.parse("chart.svg")'

"$PROGRAM" "$london" --days -o days.csv
awk -F, 'NR > 1 && $3 == $4 + $5 + $6 { good++ } END { exit good != 365 }' days.csv

code=0
"$PROGRAM" missing 2> err || code=$?
[ "$code" = 2 ]
grep -q 'no such file or folder' err

"$PROGRAM" --help | grep -q usage

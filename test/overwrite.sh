#!/bin/sh
# However a garden gets to the program, and whatever --out calls it, no garden is overwritten.
set -eu

london="$(dirname "$0")/../examples/london.json"
status=0

for way in \
  '"$PROGRAM" garden.json "$@"' \
  '"$PROGRAM" soft.json "$@"' \
  '"$PROGRAM" - "$@" < garden.json' \
  '"$PROGRAM" - "$@" <> garden.json' \
  '"$PROGRAM" /dev/stdin "$@" < garden.json' \
  'cat garden.json | "$PROGRAM" - "$@"' \
  'cat garden.json | "$PROGRAM" /dev/stdin "$@"' \
  'sed s/51.5/40/ garden.json | "$PROGRAM" - "$@"'
do
  for out in garden.json "$PWD/garden.json" soft.json hard.json; do
    for format in "" --days --report; do
      rm -f ./*.json
      cat "$london" > garden.json
      ln -s garden.json soft.json
      ln garden.json hard.json

      code=0
      sh -c "$way" sh $format -o "$out" 2> err || code=$?
      if [ "$code" != 3 ] || ! cmp -s garden.json "$london"; then
        echo "not refused: $way, with $format -o $out"
        status=1
      fi
    done
  done

  # A file that doesn't begin with a brace is replaced, even one of the garden's size.
  cat "$london" > garden.json
  tr '{' '[' < garden.json > other
  sh -c "$way" sh -o other
  grep -q '^<svg ' other
done

# A pipe is written to without being read.
mkfifo pipe
timeout 60 cat pipe > piped &
timeout 60 "$PROGRAM" "$london" -o pipe
wait $!
grep -q '^<svg ' piped

# A garden that's saved during a long run is kept too. This wood takes several seconds.
python3 - > wood.json << 'END'
import json
tree = {"type": "tree", "name": "Fir", "height": 9, "spread": 4, "leaves": "never"}
print(json.dumps({"latitude": 45, "obstacles": [{**tree, "at": [n, 20]} for n in range(2500)]}))
END
"$PROGRAM" wood.json --days -o late.json 2> err &
sleep 0.5
cat "$london" > late.json
code=0
wait $! || code=$?
if [ "$code" != 3 ] || ! cmp -s late.json "$london"; then
  echo "not refused: a garden that was saved during the run"
  status=1
fi

exit $status

#!/bin/sh
# Runs the largest canvas and the longest shot that the limits allow.
set -eu

cat > largest.json <<'END'
{"name": "Largest", "camera": {"width": 100000, "height": 100000, "field_of_view": 90},
 "border": 100000, "keys": [{"frame": 1}, {"frame": 10, "zoom": 9.99999}],
 "layers": [{"name": "wall", "depth": 100}],
 "solids": [{"depth": 50, "outline": [[-40, 40], [0, 10], [40, 40]]}]}
END
"$PROGRAM" largest.json --out largest > printed
grep -q ' 1199999 x 1199999 ' printed

cat > longest.json <<'END'
{"name": "Longest", "camera": {"width": 200, "height": 100, "field_of_view": 90},
 "border": 0, "keys": [{"frame": 0}, {"frame": 999999, "x": 5000}],
 "layers": [{"name": "wall", "depth": 100}]}
END
"$PROGRAM" longest.json --out longest > printed
grep -q ' 5200 x 100 ' printed
[ "$(wc -c < longest/wall.svg)" -lt 100000 ]

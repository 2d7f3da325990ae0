#!/bin/sh
# Runs the largest canvas and the longest shot that the limits allow.
set -eu

cat > largest.json <<'END'
{"name": "Largest", "camera": {"width": 100000, "height": 100000, "field_of_view": 90},
 "border": 100000, "keys": [{"frame": 1}, {"frame": 10, "zoom": 9.99999}],
 "layers": [{"name": "wall", "depth": 100}],
 "solids": [{"depth": 50, "outline": [[-40, 40], [0, 10], [40, 40]]}]}
END
"$PROGRAM" largest.json --out largest > printed
grep -q ' 1199999 x 1199999 ' printed

# The shared cross is found on the largest canvases too, and a stray solid is warned of.
sed 's/"depth": 100}/&, {"name": "sky", "depth": 200}/' largest.json > layered.json
"$PROGRAM" layered.json --out layered > printed 2> warned
grep -q "id='shared-cross'" layered/wall.svg
grep -q "id='shared-cross'" layered/sky.svg
grep -q 'warning: solids.0. at depth 50 is on no layer' warned

cat > longest.json <<'END'
{"name": "Longest", "camera": {"width": 200, "height": 100, "field_of_view": 90},
 "border": 0, "keys": [{"frame": 0}, {"frame": 999999, "x": 5000}],
 "layers": [{"name": "wall", "depth": 100}]}
END
"$PROGRAM" longest.json --out longest > printed
grep -q ' 5200 x 100 ' printed
[ "$(wc -c < longest/wall.svg)" -lt 100000 ]

# A cut-out can be as large, and be in as long a shot.
sed 's/"depth": 100}/"depth": 50, "cutout": true}/; s/\[-40, 40\], \[0, 10\], \[40, 40\]/[-200, 60], [0, -70], [200, 60]/' \
  largest.json > cutout.json
"$PROGRAM" cutout.json --out cutout > printed
grep -q ' 1199999 x 1199999 ' printed

sed 's/"depth": 100}\]/"depth": 100, "cutout": true}], "solids": [{"depth": 100, "outline": [[600, 0], [4400, 0], [600, 9]]}]/' \
  longest.json > passing.json
"$PROGRAM" passing.json --out passing > printed
grep -q ' 3800 x 9 ' printed
grep -q 'first seen in frame 100000 and last in frame 899999' passing/wall.svg
[ "$(wc -c < passing/wall.svg)" -lt 100000 ]

# The widest brush leaves the largest canvases as they were.
for name in largest cutout; do
  sed 's/"border": 100000/&, "brush": 1000/' "$name.json" > brushed.json
  "$PROGRAM" brushed.json --out brushed > printed
  grep -q ' 1199999 x 1199999 ' printed
  grep -q 'safety border and a 1000 px brush' brushed/wall.svg
done

# Of 100,001 numbers on a few hundred pixels of edge, the first and the last are among those shown.
sed 's/"x": 5000/"x": 300/' longest.json > crowded.json
"$PROGRAM" crowded.json --out crowded --every 10 > printed
grep -q '>0</text>' crowded/wall.svg
grep -q '>999999</text>' crowded/wall.svg
grep -q 'frame numbers left out' crowded/wall.svg

# The smallest canvas, on the largest sheet, still has lines that are finer than it is.
cat > pinhole.json <<'END'
{"name": "Pinhole", "camera": {"width": 100000, "height": 100000, "field_of_view": 90},
 "border": 0, "keys": [{"frame": 1}, {"frame": 2, "z": -449000}],
 "layers": [{"name": "sky", "depth": 50000.01}, {"name": "card", "depth": 50000}],
 "solids": [{"depth": 50000, "outline": [[-1e7, -1e7], [1e7, -1e7], [0, 1e7]],
             "holes": [[[0.4, 0.4], [0.6, 0.4], [0.5, 0.6]]]}]}
END
"$PROGRAM" pinhole.json --out pinhole > printed
grep -q ' 1 x 1 ' printed
grep -q "id='canvas' .* stroke-width='0.017'" pinhole/sky.svg

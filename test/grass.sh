#!/bin/sh
# Runs a foreground of 2,000 blades of grass that cross one another, which takes a second or two.
set -eu

awk 'BEGIN {
  print "{\"name\": \"Grass\", \"camera\": {\"width\": 1920, \"height\": 1080, \"field_of_view\": 90},"
  print " \"border\": 0, \"keys\": [{\"frame\": 1}, {\"frame\": 12, \"x\": 80}],"
  print " \"layers\": [{\"name\": \"field\", \"depth\": 960}], \"solids\": ["
  for (i = 0; i < 2000; i++) {
    x = i * 7919 % 10007 / 10 - 480
    printf "%s{\"depth\": 480, \"outline\": [[%f, 280], [%f, 280], [%f, %f]]}\n", i ? "," : "",
      x, x + 1.2, x + i * i % 1009 / 10 - 50, i * i * i % 14009 / 100
  }
  print "]}"
}' > grass.json
timeout 60 "$PROGRAM" grass.json --out guides > printed
grep -q ' 2000 x 1080 ' printed

# The grass itself can be a cut-out.
sed 's/"depth": 960}/"depth": 480, "cutout": true}/' grass.json > cutout.json
timeout 60 "$PROGRAM" cutout.json --out guides > printed
grep -q 'first seen in frame 1 and last in frame 12' guides/field.svg

# A camera that's locked off for the longest shot takes as long as one frame, and sees the same.
sed 's/, {"frame": 12, "x": 80}//' grass.json > still.json
sed 's/{"frame": 12, "x": 80}/{"frame": 999999}/' grass.json > hold.json
timeout 60 "$PROGRAM" still.json > expected
timeout 60 "$PROGRAM" hold.json --out guides --every 1 > printed
diff expected printed

#!/bin/sh
# Runs the README's example through the built program, $PROGRAM. It runs in an empty folder.
set -eu
shot="$(dirname "$0")/../examples/valley.json"

cat > expected <<'END'
layer      depth       canvas  closest frame  pixels to paint  pixels to skip
sky         6000  3239 x 1078             96        2,451,709       2,632,666
mountains   2600  3642 x 1469             96        4,425,458       1,499,813
village     1300  4421 x 1887             96        6,844,167         875,314
ruin         700  3204 x 1405             65        1,708,541               0
END
"$PROGRAM" "$shot" --out guides --every 24 > printed
diff expected printed

for layer in sky mountains village ruin; do
  closest=96
  if [ "$layer" = ruin ]; then closest=65; fi  # This cut-out is out of frame from then on.
  for part in paint border skip canvas crosses shared-cross frame-1 frame-24 "frame-$closest"; do
    grep -q "id='$part'" "guides/$layer.svg" || { echo "$layer.svg has no $part"; exit 1; }
  done
done

# A refused shot exits with 1, and changes no guide.
cp -R guides before
sed 's/"pan": 7/"pan": 80/' "$shot" > horizon.json
code=0
"$PROGRAM" horizon.json --out guides 2> error || code=$?
[ "$code" = 1 ]
grep -q 'sees to the horizon' error
diff -r before guides

import ./pixel_sets { Stroke, drawn, gaps_in, pixels_in, pixels_of }

type Margin = Int where 0 <= it <= 7
type SmallBrush = Int where 1 <= it <= 9

test "the areas match a model that takes each pixel in turn" (
  seen: List<Stroke>,
  hidden: List<Stroke>,
  out_of_frame: List<Stroke>?,  // This is none for an ordinary layer.
  margin: Margin,
  brush: SmallBrush,
) {
  artwork = out_of_frame.map(strokes => drawn(seen + hidden + strokes))
  found = Areas.of(drawn(seen), drawn(seen + hidden), artwork, margin, brush)
  expect (found is none) == seen.is_empty()
  areas = found else return

  var near = Set<(Int, Int)>()
  for (x, y) in pixels_of(seen) {
    for near_x in x - margin..=x + margin {
      for near_y in y - margin..=y + margin { near.add((near_x, near_y)) }
    }
  }

  expect pixels_in(areas.paint) == pixels_of(seen)
  safe = if artwork is some(pixels) { near.intersection(pixels_in(pixels)) } else { near }
  gaps = gaps_in(safe, brush)
  filled = if artwork is some(pixels) { gaps.intersection(pixels_in(pixels)) } else { gaps }
  expect pixels_in(areas.border) == safe.union(filled).difference(pixels_of(seen))
  expect pixels_in(areas.skip) == pixels_of(hidden).difference(near).difference(filled)

  xs = near.map(((x, _)) => x)
  ys = near.map(((_, y)) => y)
  expect xs.min() == areas.canvas.left and xs.max() == areas.canvas.right - 1
  expect ys.min() == areas.canvas.top and ys.max() == areas.canvas.bottom - 1
}

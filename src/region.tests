// These compare regions with plain sets of pixels.
import ./pixel_sets { Stroke, drawn, pixels_in, pixels_of }

test "a region holds just the pixels that were added" (strokes: List<Stroke>) {
  expect pixels_in(drawn(strokes)) == pixels_of(strokes)
  expect drawn(strokes).area() == pixels_of(strokes).size
}

test "the bounds touch the pixels on all four sides" (strokes: List<Stroke>) {
  xs = pixels_of(strokes).map(((x, _)) => x)
  ys = pixels_of(strokes).map(((_, y)) => y)
  if drawn(strokes).bounds() is some(rect) {
    expect xs.min() == rect.left and xs.max() == rect.right - 1
    expect ys.min() == rect.top and ys.max() == rect.bottom - 1
  } else {
    expect strokes.is_empty()
  }
}

// These compare regions with plain sets of pixels.
import ./pixel_sets { Stroke, drawn, gaps_in, pixels_in, pixels_of }

test "a region holds just the pixels that were added" (strokes: List<Stroke>) {
  expect pixels_in(drawn(strokes)) == pixels_of(strokes)
  expect drawn(strokes).area() == pixels_of(strokes).size
}

test "the bounds touch the pixels on all four sides" (strokes: List<Stroke>) {
  xs = pixels_of(strokes).map(((x, _)) => x)
  ys = pixels_of(strokes).map(((_, y)) => y)
  if drawn(strokes).bounds() is some(rect) {
    expect xs.min() == rect.left and xs.max() == rect.right - 1
    expect ys.min() == rect.top and ys.max() == rect.bottom - 1
  } else {
    expect strokes.is_empty()
  }
}

type Side = Int where 1 <= it <= 14

test "the gaps are the pixels that no clear square holds" (strokes: List<Stroke>, side: Side) {
  taken = pixels_of(strokes)
  expect pixels_in(drawn(strokes).with_gaps_filled(side)) == taken.union(gaps_in(taken, side))
}

test "a gap as wide as the square is clear, across or down" {
  (width, is_across) = (each(1..10), each(true, false))
  ends = drawn([0, width + 1].map(at => {
    Stroke { x: if is_across { at } else { 0 }, y: if is_across { 0 } else { at }, extra_length: 0 }
  }))

  expect ends.with_gaps_filled(width).area() == 2
  expect ends.with_gaps_filled(width + 1).area() == 2 + width
}

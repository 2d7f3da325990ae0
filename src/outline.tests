import ./pixel_sets { Stroke, drawn, pixels_in_path, pixels_of }

test "a block has four corners, and is placed from the given origin" {
  block = drawn([Stroke { x: 3, y: 4, extra_length: 4 }, Stroke { x: 3, y: 5, extra_length: 4 }])
  expect path(block, 1, 1) == "M2 3h3v2h-3v-2z"
  expect path(drawn([]), 0, 0) == ""
}

test "a path fills just the region's pixels" (strokes: List<Stroke>) {
  expect pixels_in_path(path(drawn(strokes), 0, 0)) == pixels_of(strokes)
}

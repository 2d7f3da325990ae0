// Sorts a layer's pixels into those to paint, the safety border and those to skip.
import ./region { Rect, Region, is_in_square, is_near }
import ./shot { Brush }

pub type Areas {
  pub readonly paint: Region,
  pub readonly border: Region,
  pub readonly skip: Region,
  pub readonly canvas: Rect,
}

pub spec fn Areas.is_painted(self, x: Int, y: Int) -> Bool { @paint.has(x, y) or @border.has(x, y) }

// Whether the pixel would be painted with any brush: it's paint, or border within the margin of it.
pub spec fn Areas.is_needed(self, x: Int, y: Int, margin: Int) -> Bool {
  @is_painted(x, y) and @paint.has_near(x, y, margin)
}

// Whether every brush-sized square that holds this pixel also holds one that's needed.
pub spec fn Areas.is_in_gap(self, x: Int, y: Int, margin: Int, brush: Int) -> Bool {
  every left: Int, top: Int {
    if is_in_square(x, y, left, top, brush) {
      any at_x: Int, at_y: Int {
        is_in_square(at_x, at_y, left, top, brush) and @is_needed(at_x, at_y, margin)
      }
    }
  }
}

// Whether the pixel lies in some brush-sized square with nothing to paint in it.
pub spec fn Areas.fits_brush(self, x: Int, y: Int, brush: Int) -> Bool {
  any left: Int, top: Int {
    is_in_square(x, y, left, top, brush)
      and @paint.misses_square(left, top, brush)
      and @border.misses_square(left, top, brush)
  }
}

pub spec fn is_air(artwork: Region?, x: Int, y: Int) -> Bool {
  artwork is some(pixels) and not pixels.has(x, y)
}

// Returns none if nothing is seen. `artwork` is none for an ordinary layer, which has no air.
pub fn Areas.of(
  seen: Region,
  in_frame: Region,
  artwork: Region?,
  margin: Size,
  brush: Brush,
) -> Areas? {
  // Only artwork counts as seen or in frame.
  proved require every x: Int, y: Int {
    if seen.has(x, y) or in_frame.has(x, y) { not is_air(artwork, x, y) }
  }

  // The area to paint is exactly what's seen.
  claim every x: Int, y: Int {
    seen.has(x, y) == (result is some(areas) and areas.paint.has(x, y))
  }

  // Each pixel within the margin of one that's seen is to be painted unless it's air, is on the
  // canvas, and is never marked skippable.
  claim if result is some(areas) {
    every x: Int, y: Int, near_x: Int, near_y: Int {
      if seen.has(x, y) and is_near(x, y, near_x, near_y, margin) {
        (areas.is_painted(near_x, near_y) or is_air(artwork, near_x, near_y))
          and areas.canvas.has(near_x, near_y)
          and not areas.skip.has(near_x, near_y)
      }
    }
  }

  // The border is no wider than that, except in a gap that's too narrow for the brush. It lies
  // outside the paint, and takes no air.
  claim if result is some(areas) {
    every x: Int, y: Int {
      if areas.border.has(x, y) {
        (seen.has_near(x, y, margin) or areas.is_in_gap(x, y, margin, brush))
          and not seen.has(x, y)
          and not is_air(artwork, x, y)
      }
    }
  }

  // No gap is left that's too narrow for the brush, whether it's hatched or white, unless it's air.
  claim if result is some(areas) {
    every x: Int, y: Int {
      areas.is_painted(x, y) or is_air(artwork, x, y) or areas.fits_brush(x, y, brush)
    }
  }

  // Nothing is painted off the canvas.
  claim if result is some(areas) {
    every x: Int, y: Int {
      if areas.is_painted(x, y) { areas.canvas.has(x, y) }
    }
  }

  // The canvas is no larger than it has to be, since each side is within the margin of the paint.
  claim if result is some(areas) {
    (any y: Int { seen.has_near(areas.canvas.left, y, margin) })
      and (any y: Int { seen.has_near(areas.canvas.right - 1, y, margin) })
      and (any x: Int { seen.has_near(x, areas.canvas.top, margin) })
      and (any x: Int { seen.has_near(x, areas.canvas.bottom - 1, margin) })
  }

  // On an ordinary layer, the paint or the border meets all four sides.
  claim if result is some(areas) and artwork is none {
    (any y: Int { areas.is_painted(areas.canvas.left, y) })
      and (any y: Int { areas.is_painted(areas.canvas.right - 1, y) })
      and (any x: Int { areas.is_painted(x, areas.canvas.top) })
      and (any x: Int { areas.is_painted(x, areas.canvas.bottom - 1) })
  }

  // The rest of what's in frame is skippable, and nothing else is.
  claim if result is some(areas) {
    every x: Int, y: Int {
      areas.skip.has(x, y)
        == (in_frame.has(x, y) and not seen.has(x, y) and not areas.border.has(x, y))
    }
  }

  safe = seen.grown(margin)
  canvas = try safe.bounds()
  var painted = without_air(safe, artwork)
  spec needed = painted
  prove needed.is_within(canvas)
  painted = brushed(painted, artwork, brush)
  areas = Areas {
    paint: seen,
    border: painted.without(seen),
    skip: in_frame.without(painted),
    canvas,
  }

  prove every x: Int, y: Int { areas.is_painted(x, y) == painted.has(x, y) }
  prove every x: Int, y: Int {
    if needed.has(x, y) { areas.is_needed(x, y, margin) }
  }

  prove every x: Int, y: Int {
    if painted.has(x, y) { areas.is_in_gap(x, y, margin, brush) }
  } by {
    in_gap(areas, needed, x, y, margin, brush)
  }

  prove every x: Int, y: Int {
    if needed.has_clear_square(x, y, brush) { areas.fits_brush(x, y, brush) }
  } by {
    square_stays_clear(areas, needed, x, y, brush)
  }

  areas
}

proof fn in_gap(areas: Areas, needed: Region, x: Int, y: Int, margin: Size, brush: Brush) {
  require not needed.has_clear_square(x, y, brush)
  require every at_x: Int, at_y: Int {
    if needed.has(at_x, at_y) { areas.is_needed(at_x, at_y, margin) }
  }

  claim areas.is_in_gap(x, y, margin, brush)
}

// Filling the gaps puts nothing in a square that was clear, since none of its pixels is in a gap.
proof fn square_stays_clear(areas: Areas, needed: Region, x: Int, y: Int, brush: Brush) {
  require needed.has_clear_square(x, y, brush)
  require every at_x: Int, at_y: Int {
    if areas.is_painted(at_x, at_y) { not needed.has_clear_square(at_x, at_y, brush) }
  }

  claim areas.fits_brush(x, y, brush)
}

// Adds the gaps that are too narrow for the brush, apart from any air in them.
fn brushed(take needed: Region, artwork: Region?, brush: Brush) -> Region {
  proved require every x: Int, y: Int {
    if needed.has(x, y) { not is_air(artwork, x, y) }
  }

  claim every x: Int, y: Int {
    result.has(x, y) == not (needed.has_clear_square(x, y, brush) or is_air(artwork, x, y))
  }

  claim every x: Int, y: Int {
    if needed.has(x, y) { result.has(x, y) }
  }

  claim every rect: Rect {
    if needed.is_within(rect) { result.is_within(rect) }
  }

  if brush == 1 { return needed }  // No gap is that narrow, so this saves looking.

  without_air(needed.with_gaps_filled(brush), artwork)
}

fn without_air(take pixels: Region, artwork: Region?) -> Region {
  claim every x: Int, y: Int {
    result.has(x, y) == (pixels.has(x, y) and not is_air(artwork, x, y))
  }

  if artwork is some(kept) { pixels.intersection(kept) } else { pixels }
}

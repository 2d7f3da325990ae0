// Sorts a layer's pixels into those to paint, the safety border and those to skip.
import ./region { Rect, Region, is_in_square, is_near }
import ./shot { Brush }

pub type Areas {
  pub readonly paint: Region,
  pub readonly border: Region,
  pub readonly skip: Region,
  pub readonly canvas: Rect,
}

pub spec fn Areas.is_painted(self, x: Int, y: Int) -> Bool { @paint.has(x, y) or @border.has(x, y) }

// Whether the pixel would be painted with any brush: it's paint, or border within the margin of it.
pub spec fn Areas.is_needed(self, x: Int, y: Int, margin: Int) -> Bool {
  @is_painted(x, y) and @paint.has_near(x, y, margin)
}

// Whether every brush-sized square that holds this pixel also holds one that's needed.
pub spec fn Areas.is_in_gap(self, x: Int, y: Int, margin: Int, brush: Int) -> Bool {
  every left: Int, top: Int {
    if is_in_square(x, y, left, top, brush) {
      any at_x: Int, at_y: Int {
        is_in_square(at_x, at_y, left, top, brush) and @is_needed(at_x, at_y, margin)
      }
    }
  }
}

pub spec fn is_air(artwork: Region?, x: Int, y: Int) -> Bool {
  artwork is some(pixels) and not pixels.has(x, y)
}

// Returns none if nothing is seen. `artwork` is none for an ordinary layer, which has no air.
pub fn Areas.of(
  seen: Region,
  in_frame: Region,
  artwork: Region?,
  margin: Size,
  brush: Brush,
) -> Areas? {
  // Only artwork counts as seen or in frame.
  proved require every x: Int, y: Int {
    if seen.has(x, y) or in_frame.has(x, y) { not is_air(artwork, x, y) }
  }

  // The area to paint is exactly what's seen.
  claim every x: Int, y: Int {
    seen.has(x, y) == (result is some(areas) and areas.paint.has(x, y))
  }

  // Each pixel within the margin of one that's seen is to be painted unless it's air, is on the
  // canvas, and is never marked skippable.
  claim if result is some(areas) {
    every x: Int, y: Int, near_x: Int, near_y: Int {
      if seen.has(x, y) and is_near(x, y, near_x, near_y, margin) {
        (areas.is_painted(near_x, near_y) or is_air(artwork, near_x, near_y))
          and areas.canvas.has(near_x, near_y)
          and not areas.skip.has(near_x, near_y)
      }
    }
  }

  // The border is no wider than that, except in a gap that's too narrow for the brush. It lies
  // outside the paint, and takes no air.
  claim if result is some(areas) {
    every x: Int, y: Int {
      if areas.border.has(x, y) {
        (seen.has_near(x, y, margin) or areas.is_in_gap(x, y, margin, brush))
          and not seen.has(x, y)
          and not is_air(artwork, x, y)
      }
    }
  }

  // The canvas is no larger than it has to be, since each side is within the margin of the paint.
  claim if result is some(areas) {
    (any y: Int { seen.has_near(areas.canvas.left, y, margin) })
      and (any y: Int { seen.has_near(areas.canvas.right - 1, y, margin) })
      and (any x: Int { seen.has_near(x, areas.canvas.top, margin) })
      and (any x: Int { seen.has_near(x, areas.canvas.bottom - 1, margin) })
  }

  // On an ordinary layer, the paint or the border meets all four sides.
  claim if result is some(areas) and artwork is none {
    (any y: Int { areas.is_painted(areas.canvas.left, y) })
      and (any y: Int { areas.is_painted(areas.canvas.right - 1, y) })
      and (any x: Int { areas.is_painted(x, areas.canvas.top) })
      and (any x: Int { areas.is_painted(x, areas.canvas.bottom - 1) })
  }

  // The rest of what's in frame is skippable, and nothing else is.
  claim if result is some(areas) {
    every x: Int, y: Int {
      areas.skip.has(x, y)
        == (in_frame.has(x, y) and not seen.has(x, y) and not areas.border.has(x, y))
    }
  }

  safe = seen.grown(margin)
  canvas = try safe.bounds()
  var painted = without_air(safe, artwork)
  if brush > 1 {
    painted = without_air(painted.with_gaps_filled(brush), artwork)
  }

  Areas { paint: seen, border: painted.without(seen), skip: in_frame.without(painted), canvas }
}

fn without_air(take pixels: Region, artwork: Region?) -> Region {
  if artwork is some(kept) { pixels.intersection(kept) } else { pixels }
}

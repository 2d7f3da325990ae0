// Sorts a layer's pixels into those to paint, the safety border and those to skip.
import ./region { Rect, Region, is_near }

pub type Areas {
  pub readonly paint: Region,
  pub readonly border: Region,
  pub readonly skip: Region,
  pub readonly canvas: Rect,
}

pub spec fn Areas.is_painted(self, x: Int, y: Int) -> Bool { @paint.has(x, y) or @border.has(x, y) }

pub spec fn is_air(artwork: Region?, x: Int, y: Int) -> Bool {
  artwork is some(pixels) and not pixels.has(x, y)
}

// Returns none if nothing is seen. `artwork` is none for an ordinary layer, which has no air.
pub fn Areas.of(seen: Region, in_frame: Region, artwork: Region?, margin: Size) -> Areas? {
  // Only artwork counts as in frame.
  proved require every x: Int, y: Int {
    if in_frame.has(x, y) { not is_air(artwork, x, y) }
  }

  // The area to paint is exactly what's seen.
  claim every x: Int, y: Int {
    seen.has(x, y) == (result is some(areas) and areas.paint.has(x, y))
  }

  // Each pixel within the margin of one that's seen is to be painted unless it's air, is on the
  // canvas, and is never marked skippable.
  claim if result is some(areas) {
    every x: Int, y: Int, near_x: Int, near_y: Int {
      if seen.has(x, y) and is_near(x, y, near_x, near_y, margin) {
        (areas.is_painted(near_x, near_y) or is_air(artwork, near_x, near_y))
          and areas.canvas.has(near_x, near_y)
          and not areas.skip.has(near_x, near_y)
      }
    }
  }

  // The border is no wider than that, lies outside the paint, and takes no air.
  claim if result is some(areas) {
    every x: Int, y: Int {
      if areas.border.has(x, y) {
        seen.has_near(x, y, margin) and not seen.has(x, y) and not is_air(artwork, x, y)
      }
    }
  }

  // The canvas is no larger than it has to be, since each side is within the margin of the paint.
  claim if result is some(areas) {
    (any y: Int { seen.has_near(areas.canvas.left, y, margin) })
      and (any y: Int { seen.has_near(areas.canvas.right - 1, y, margin) })
      and (any x: Int { seen.has_near(x, areas.canvas.top, margin) })
      and (any x: Int { seen.has_near(x, areas.canvas.bottom - 1, margin) })
  }

  // On an ordinary layer, the paint or the border meets all four sides.
  claim if result is some(areas) and artwork is none {
    (any y: Int { areas.is_painted(areas.canvas.left, y) })
      and (any y: Int { areas.is_painted(areas.canvas.right - 1, y) })
      and (any x: Int { areas.is_painted(x, areas.canvas.top) })
      and (any x: Int { areas.is_painted(x, areas.canvas.bottom - 1) })
  }

  // The rest of what's in frame is skippable, and nothing else is.
  claim if result is some(areas) {
    every x: Int, y: Int {
      areas.skip.has(x, y)
        == (in_frame.has(x, y) and not seen.has(x, y) and not areas.border.has(x, y))
    }
  }

  safe = seen.grown(margin)
  canvas = try safe.bounds()
  var border = safe.without(seen)
  if artwork is some(pixels) { border = border.intersection(pixels) }
  Areas { paint: seen, border, skip: in_frame.without(safe), canvas }
}

// What each layer's painter has to do.
import cores
import vectors { vec2 }
import ./areas { Areas }
import ./camera { View }
import ./plane { Bounds }
import ./region { Region, is_near }
import ./shot { Layer, Shot }
import ./sight { Cutout, Grid }

// There's no painting if the camera never sees the layer.
pub data Plan { layer: Layer, painting: Painting? }

pub type Painting {
  pub readonly grid: Grid,
  pub readonly closest_frame: Int,
  pub readonly areas: Areas,
  pub readonly opaque: Region,
  pub readonly cutout: Cutout?,
}
  // Only what's seen is marked opaque.
  claim every x: Int, y: Int {
    if @opaque.has(x, y) { @areas.paint.has(x, y) }
  }

  // Nobody is told to paint or skip air.
  claim if @cutout is some(cutout) {
    every x: Int, y: Int {
      if @areas.is_painted(x, y) or @areas.skip.has(x, y) { cutout.artwork.has(x, y) }
    }
  }

// This includes the safety border.
pub fn Painting.pixels_to_paint(self) -> Int { @areas.paint.area() + @areas.border.area() }

pub fn Painting.canvas_on_stage(self) -> Bounds {
  canvas = @areas.canvas
  Bounds {
    low: @grid.to_stage(vec2(F64(canvas.left), F64(canvas.top))),
    high: @grid.to_stage(vec2(F64(canvas.right), F64(canvas.bottom))),
  }
}

pub spec fn Painting.is_air(self, x: Int, y: Int) -> Bool {
  @cutout is some(cutout) and not cutout.artwork.has(x, y)
}

// Whether the border is `width` wide all around the paint, except in the air, and is on the canvas
// and never skipped. It only goes further in a gap that's too narrow for the brush.
pub spec fn Painting.has_border(self, width: Int, brush: Int) -> Bool {
  (every x: Int, y: Int, near_x: Int, near_y: Int {
    if @areas.paint.has(x, y) and is_near(x, y, near_x, near_y, width) {
      (@areas.is_painted(near_x, near_y) or @is_air(near_x, near_y))
        and @areas.canvas.has(near_x, near_y)
        and not @areas.skip.has(near_x, near_y)
    }
  })
    and every x: Int, y: Int {
      if @areas.border.has(x, y) {
        @areas.paint.has_near(x, y, width) or @areas.is_in_gap(x, y, width, brush)
      }
    }
}

// Whether each pixel to skip, and each white one that isn't air, lies in a brush-sized square with
// nothing to paint in it.
pub spec fn Painting.suits_brush(self, brush: Int) -> Bool {
  every x: Int, y: Int {
    if @areas.skip.has(x, y) or not (@areas.is_painted(x, y) or @is_air(x, y)) {
      @areas.fits_brush(x, y, brush)
    }
  }
}

pub fn for_layers(scene: Shot, views: [View]) -> List<Plan> {
  // Each layer gets one plan, in the shot's order.
  claim if succeeds {
    result.size == scene.layers.size
      and every index, job in result { identical(job.layer, scene.layers[index]) }
  }

  // Each painting has the border that the shot asks for.
  claim if succeeds {
    every job in result {
      if job.painting is some(painting) { painting.has_border(scene.border, scene.brush) }
    }
  }

  // Nobody has to stop at a gap that's too narrow for the shot's brush.
  claim if succeeds {
    every job in result {
      if job.painting is some(painting) { painting.suits_brush(scene.brush) }
    }
  }

  // Every cut-out is planned as one, and no ordinary layer is.
  claim if succeeds {
    every job in result {
      if job.painting is some(painting) { (painting.cutout is not none) == job.layer.cutout }
    }
  }

  cores.map(scene.layers, layer => Plan { layer, painting: painting_for(scene, views, layer) })
}

fn painting_for(scene: Shot, views: [View], layer: Layer) -> Painting? {
  claim if succeeds and result is some(painting) { painting.has_border(scene.border, scene.brush) }
  claim if succeeds and result is some(painting) { painting.suits_brush(scene.brush) }
  claim if succeeds and result is some(painting) { (painting.cutout is not none) == layer.cutout }

  found = try sight.look(views, scene.solids, layer, scene.border)
  sorted =
    try Areas.of(found.seen, found.in_frame, found.cutout?.artwork, scene.border, scene.brush)
  Painting {
    grid: found.grid,
    closest_frame: found.closest_frame,
    areas: sorted,
    opaque: found.opaque,
    cutout: found.cutout,
  }
}

// What each layer's painter has to do.
import cores
import ./areas { Areas }
import ./camera { View }
import ./region { Region }
import ./shot { Layer, Shot }
import ./sight { Grid }

// There's no painting if the camera never sees the layer.
pub data Plan { layer: Layer, painting: Painting? }

pub type Painting {
  pub readonly grid: Grid,
  pub readonly closest_frame: Int,
  pub readonly areas: Areas,
  pub readonly opaque: Region,
}
  // Only what's seen is marked opaque.
  claim every x: Int, y: Int {
    if @opaque.has(x, y) { @areas.paint.has(x, y) }
  }

// This includes the safety border.
pub fn Painting.pixels_to_paint(self) -> Int { @areas.paint.area() + @areas.border.area() }

pub fn for_layers(scene: Shot, views: [View]) -> List<Plan> {
  // Each layer gets one plan, in the shot's order.
  claim if succeeds {
    result.size == scene.layers.size
      and every index, job in result { identical(job.layer, scene.layers[index]) }
  }

  cores.map(scene.layers, layer => Plan { layer, painting: painting_for(scene, views, layer) })
}

fn painting_for(scene: Shot, views: [View], layer: Layer) -> Painting? {
  found = try sight.look(views, scene.solids, layer)
  sorted = try Areas.of(found.seen, found.in_frame, scene.border)
  Painting {
    grid: found.grid,
    closest_frame: found.closest_frame,
    areas: sorted,
    opaque: found.opaque,
  }
}

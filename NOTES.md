# Notes

## Open questions about the spec
None.

## Rules that must always hold
1. Everything that the camera sees, in any frame, is inside the area I'm told to paint.
2. An area is marked skippable only if it's hidden in every frame.
3. I'm not asked to paint what never reaches the screen, apart from the safety border.
4. My canvas is a whole number of pixels, and holds the area to paint with its full safety border.
5. My painting is never enlarged on screen, even in the closest view.
6. A shot that can't be worked out is refused with the reason, and my old guides are left alone.
7. A run that succeeds warns me of every solid that isn't on exactly one layer, and of no other.
8. If my layers' canvases have an area in common, one cross marks the same stage position on every guide.
9. All of a cut-out's artwork that reaches the screen is marked for painting, and is never enlarged.
10. I'm never told to paint or skip a pixel of a cut-out that holds only air.
11. A sheer solid never changes what's to be painted or skipped on a deeper layer.
12. The brush never changes the light or dark blue, or my canvas's size, scale or place.
13. Every pixel that I'm told to skip lies in a brush-sized square with nothing to paint in it.
14. I can tell which frame each number on my guide names.
15. My guide's marks never bury my area to paint because my canvas is small.

On a cut-out, rules 1 to 5 are about its artwork. Its air isn't something to see, paint or enlarge.

## Other rules
- A pixel is to be painted if any artwork in it is seen, and opaque if a solid on its layer that isn't
  sheer fills any part of it. Anything thinner than about a millionth of a screen pixel counts as
  rounding error, so solids that share an edge don't leak.
- A cut-out's pixel is skippable if some artwork in it is in frame, even in a frame that doesn't see the
  cut-out, and it's neither paint nor border. Seeing the air in it makes no difference.
- A canvas's scale suits the frame that magnifies the layer most, among those that see any of it. For
  a camera that pans or tilts, that's the most magnified spot of the whole frame, hidden parts too.
  The scale has no cap, even on a layer that the camera flies through.
- A cut-out's closest frame is the earliest on a tie. Scales within one part in 10^12 are tied, since a
  roll changes the scale by rounding alone.
- A layer's pixels start from the top left of all the camera's frames on it, whether or not they see it.
- The canvas surrounds only what's seen, with its border, so a camera frame may reach beyond it.
- Only whole frames count, and not the motion between them.
- The camera moves in a straight line from key to key, so a curve needs a key for each frame. Solids
  are flat, still, and parallel to the layers.
- The camera rolls about its lens, then tilts, then pans. Angles don't wrap, so 350 to 10 turns back
  through 180. Zoom changes by equal steps, as the other values do.
- A layer or a solid that the camera has reached (to a millionth of a unit) or passed is out of sight,
  and hides nothing.
- A solid on no layer, or on several, still hides deeper layers, and is marked on each layer that it's
  on. Only exact depths decide its warning, whether or not the solid or the layer is ever seen.
- Warnings follow the table, in the shot's order. A run that fails gives only its reason.
- The shared cross needs two or more seen layers, and an area that's on all of their canvases. It's at
  "0, 0" if that's inside the area, and otherwise at a round position near its middle, which the label
  gives exactly. The area's very edge, to a millionth of the finest canvas's pixel, isn't inside it, so
  canvases that only touch share no cross. If there's no such area, the same rule is tried on the
  ordinary layers' canvases alone.
- A layer's own cross is left out if it or its label would overlap the shared cross or its label, at
  their usual size and place.
- A frame's number covers no other frame's top left corner, even from its own, so frames that nearly
  share a corner all get lines. Nor does it cover another number, or the shared cross or its label.
- A number's line crosses no other, and passes under no number and over no other corner, or else the
  number is left out. Only one that can't be left out may break this, if it has no clear way at all.
  Keys get room before other frames.
- A canvas is small if the box around its blue is under a quarter of the drawing, or under a 25th of the
  square on the drawing's longer side. The less blue it has, and the more lines cross it, the finer they
  are, and labels and numbers cover at most an eighth of it. Away from it, lines have their usual weight.
- Where an outline crosses itself, inside and outside alternate.
- The safety border has square corners. It runs around hidden areas too, and takes the place of
  skippable pixels. "Pixels to paint" includes it, and the gaps that the brush fills are part of it.
- A brush-sized square may lie over a cut-out's air, even where that's within the border's width of
  the paint.
- A layer that's never seen gets a guide that says there's nothing to paint.
- Of more than twelve keys, an even spread of twelve is drawn. If that misses the furthest back that
  the camera goes, a key from there is added, so every layer that's seen has a numbered frame.
- A hold takes about as long to work out as one of its frames. It's drawn once, as in "96–120".
- How far a frame reaches beyond a cut-out's canvas is measured straight out from each of its sides. In
  the heading's counts of frames left off and numbers left out, a hold is one.
- Green and red are for the start and the end of the shot, so all of a cut-out's frames may be purple.
- A cut-out with no solid at its depth is refused as the shot is read, before the camera is worked out.
  The first such layer is named. A sheer solid is enough.
- A shot is refused if any frame sees to the horizon or faces away, even once it has passed every layer,
  or if the frames span more than a million pixels on a layer, even where they're hidden. It's also
  refused if a layer's frames or a solid lie over 10^12 pixels out, where the arithmetic is too coarse.
  A cut-out's frames, seeing it or not, and its own solids are measured at its canvas's scale. A sheer
  solid is only measured on its own layer.
- Ranges: positions and depths within 10^9 of 0, angles within 10^6, zoom 0.001 to 1000, field of
  view 0.1 to 179, frames 0 to 999,999, screen sides 1 to 100,000, border 0 to 100,000, and brush
  1 to 1000.
- An unknown field is refused. Layer names have to differ by more than case, be 1 to 200 bytes long,
  and have no slash, backslash, control character or leading dot.
- Guides are saved one by one. Each replaces its old file whole, and a run stops at the first that it
  can't save, as when the disk is full or the name is a link. Other files in the folder are left alone,
  including the guide of a layer that has left the shot. A guide never replaces the shot's own file.

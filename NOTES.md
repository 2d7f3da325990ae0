# Notes

## Open questions about the spec
None.

## Rules that must always hold
These are in a painter's words. "Artwork" is all of an ordinary layer, and just the solids of a cut-out.

1. All artwork that the camera sees, in any frame, is inside the area I'm told to paint, and is never
   enlarged on screen.
2. I'm told to skip a pixel only if its artwork is hidden in every frame, and it lies in a brush-sized
   square with nothing to paint in it.
3. I'm not asked to paint what never reaches the screen, apart from the safety border. I'm never told to
   paint or skip a pixel that holds only air.
4. My canvas is a whole number of pixels, and holds the area to paint with its full safety border.
5. A sheer solid never changes what's to be painted or skipped on a deeper layer.
6. The brush never changes the light or dark blue, or my canvas's size, scale or place.
7. If my layers' canvases have an area in common, one cross marks the same stage position on every guide.
8. I can tell which frame each number on my guide names.
9. My guide's marks never bury my area to paint because my canvas is small.
10. A shot that can't be worked out is refused with the reason, and my old guides are left alone.
11. A run that succeeds warns me of every solid that isn't on exactly one layer, and of no other.

## Other rules
### The camera and the stage
- The camera moves in a straight line from key to key, so a curve needs a key for each frame. Solids
  are flat, still, and parallel to the layers.
- The camera rolls about its lens, then tilts, then pans. Angles don't wrap, so 350 to 10 turns back
  through 180. Zoom changes by equal steps, as the other values do.
- A layer or a solid that the camera has reached (to a millionth of a unit) or passed is out of sight,
  and hides nothing.
- Where an outline crosses itself, inside and outside alternate.

### Areas and scale
- A pixel is to be painted if any artwork in it is seen, and opaque if a solid on its layer that isn't
  sheer fills any part of it. Anything thinner than about a millionth of a screen pixel counts as
  rounding error, so solids that share an edge don't leak.
- A cut-out's pixel is skippable if some artwork in it is in frame, even in a frame that doesn't see the
  cut-out, and it's neither paint nor border. Seeing the air in it makes no difference.
- The safety border has square corners. It runs around hidden areas too, and takes the place of
  skippable pixels.
- A brush-sized square may lie over a cut-out's air, even where that's within the border's width of
  the paint.
- A canvas's scale suits the frame that magnifies the layer most, among those that see any of it. For
  a camera that pans or tilts, that's the most magnified spot of the whole frame, hidden parts too.
  The scale has no cap, even on a layer that the camera flies through.
- The closest frame is the earliest on a tie. On a cut-out, scales within one part in 10^12 are tied,
  since a roll changes the scale by rounding alone. On an ordinary layer, only equal scales are.
- A layer's pixels start from the top left of all the camera's frames on it, whether or not they see it.
- The canvas surrounds only what's seen, with its border, so a camera frame may reach beyond it.

### The guide
- A layer that's never seen gets a guide that says there's nothing to paint.
- If the twelve drawn keys miss the furthest back that the camera goes, a key from there is added, so
  every layer that's seen has a numbered frame.
- A hold takes about as long to work out as one of its frames. It's drawn once, as in "96–120", and
  is one frame in the heading's counts of frames left off and numbers left out.
- Green and red are for the start and the end of the shot, so all of a cut-out's frames may be purple.
- How far a frame reaches beyond a cut-out's canvas is measured straight out from each of its sides.
- A number's line crosses no other, and passes under no number and over no other corner, or else the
  number is left out. Only one that can't be left out may break this, if it has no clear way at all.
  Keys get room before other frames.
- No number covers the shared cross's label. A layer's own cross is left out if it or its label would
  overlap the shared cross or its label, at their usual size and place.
- A shared cross that isn't at "0, 0" is near the middle of the canvases' common area, and its label
  gives its position exactly. The area's very edge, to a millionth of the finest canvas's pixel, isn't
  inside it, so canvases that only touch share no cross.
- A canvas is small if the box around its blue is under a quarter of the drawing, or under a 25th of the
  square on the drawing's longer side. The less blue it has, and the more lines cross it, the finer they
  are, and labels and numbers cover at most an eighth of it. Away from it, lines have their usual weight.

### Refusals, warnings and saving
- Positions and depths are within 10^9 of 0, and angles within 10^6. The zoom is 0.001 to 1000, the field
  of view 0.1 to 179, a frame 0 to 999,999, a side of the screen 1 to 100,000, and the border 0 to 100,000.
- An unknown field is refused. Layer names have to differ by more than case, be 1 to 200 bytes long,
  and have no slash, backslash, control character or leading dot.
- A cut-out with no solid is refused before the camera is worked out, and the first such layer is named.
- A shot is refused if any frame sees to the horizon or faces away, even once it has passed every layer,
  or if the frames span more than a million pixels on a layer, even where they're hidden. It's also
  refused if a layer's frames or a solid lie over 10^12 pixels out, where the arithmetic is too coarse.
  A cut-out's frames, seeing it or not, and its own solids are measured at its canvas's scale. A sheer
  solid is only measured on its own layer.
- Warnings follow the table, whether or not the solid or the layer is ever seen.
- A run stops at the first guide that it can't save, as when the disk is full or the name is a link.
  Other files in the folder are left alone.

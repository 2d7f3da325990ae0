# Notes

## Open questions about the spec
- **Should a layer that the camera flies through have a limit on its scale?** It has none, so the last
  frame before the layer sets it, even through an open doorway. That can ask for billions of pixels, or
  get the whole shot refused. With a limit, the painting would be enlarged for a few frames.
- **Is the "closest view" the whole frame, or just the part that isn't hidden?** It's taken to be the
  whole frame. If a solid hides the near side of a steep pan, that gives several times the pixels needed.
- **Who paints a solid that's on no layer, or on two?** It hides deeper layers either way, but is marked
  on no guide, or on both. A mistyped depth thus goes unnoticed. Such a shot could be refused instead.
- **Should the guides change all together or not at all?** They're saved one by one, so a run that stops
  can leave old and new side by side. Preventing that takes a journal in the guides' folder.
- **Do any two layers need a ringed cross in common?** Each spaces its own, so they may share none. They
  can still be lined up by the labels, or by the plain crosses of a frame that both show.
- **Does "every frame" include the motion between frames?** It's taken to mean whole frames only. With
  motion blur, a move of more than the border's width in a frame can show more than the border covers.
- **Is the canvas the whole camera move, or only what's seen?** It's taken to be the smallest
  rectangle around the area to paint and its border, so a camera frame may reach beyond it.
- **How does the camera move between positions?** In a straight line, at a steady speed or eased.
  For any other curve, the shot has to give a key for each frame.
- **Do solid shapes move?** They're taken to be flat, still, and parallel to the layers.

## Rules that must always hold
1. Everything that the camera sees, in any frame, is inside the area I'm told to paint.
2. An area is marked skippable only if it's hidden in every frame.
3. I'm not asked to paint what never reaches the screen, apart from the safety border.
4. My canvas is a whole number of pixels, and holds the area to paint with its full safety border.
5. My painting is never enlarged on screen, even in the closest view.
6. A shot that can't be worked out is refused with the reason, and my old guides are left alone.

## Other rules
- A pixel is to be painted if any part of it is seen, and opaque if a solid on its layer fills any part
  of it. Anything thinner than about a millionth of a screen pixel counts as rounding error, so solids
  that share an edge don't leak.
- A canvas's scale suits the frame that magnifies the layer most, among those that see any of it. For
  a camera that pans or tilts, that's the most magnified spot of the whole frame.
- The camera rolls about its lens, then tilts, then pans. Angles don't wrap, so 350 to 10 turns back
  through 180. Zoom changes by equal steps, as the other values do.
- A layer or a solid that the camera has reached (to a millionth of a unit) or passed is out of sight,
  and hides nothing.
- Where an outline crosses itself, inside and outside alternate.
- The safety border has square corners. It runs around hidden areas too, and takes the place of
  skippable pixels. "Pixels to paint" includes it.
- A layer that's never seen gets a guide that says there's nothing to paint.
- Of more than twelve keys, an even spread of twelve is drawn. If that misses the furthest back that
  the camera goes, a key from there is added, so every layer that's seen has a numbered frame.
- A hold is drawn once, as in "96–120".
- A shot is refused if any frame sees to the horizon or faces away, even once it has passed every layer,
  or if the frames span more than a million pixels on a layer, even where they're hidden. It's also
  refused if a layer's frames or a solid lie over 10^12 pixels out, where the arithmetic is too coarse.
- Ranges: positions and depths within 10^9 of 0, angles within 10^6, zoom 0.001 to 1000, field of
  view 0.1 to 179, frames 0 to 999,999, screen sides 1 to 100,000, and border 0 to 100,000.
- An unknown field is refused. Layer names have to differ by more than case, be 1 to 200 bytes long,
  and have no slash, backslash, control character or leading dot.
- Each guide replaces its old file whole, and a run stops at the first that it can't save, as when the
  disk is full or the name is a link. Other files in the folder are left alone, including the guide of
  a layer that has left the shot. A guide never replaces the shot's own file.

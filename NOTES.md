# Notes

## Open questions about the spec
- **Does "every frame" include the motion between frames?** It's taken to mean whole frames only. A
  fast move with motion blur may show a little more, which the safety border has to absorb.
- **Is the canvas the whole camera move, or only what's seen?** It's taken to be the smallest
  rectangle around the area to paint and its border, so a camera frame may reach beyond it.
- **How does the camera move between positions?** In a straight line, at a steady speed or eased.
  For any other curve, the shot has to give a key for each frame.
- **Do solid shapes move?** They're taken to be flat, still, and parallel to the layers.

## Rules that must always hold
1. Everything that the camera sees, in any frame, is inside the area I'm told to paint.
2. An area is marked skippable only if it's hidden in every frame.
3. I'm not asked to paint what never reaches the screen, apart from the safety border.
4. My canvas is a whole number of pixels, and holds the area to paint with its full safety border.
5. My painting is never enlarged on screen, even in the closest view.
6. A shot that can't be worked out is refused with the reason, and my old guides are left alone.

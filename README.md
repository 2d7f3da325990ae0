# Background Painting Field Guides

The background of an animated shot is painted on flat layers, which stand one behind another. When the
camera moves, it's hard to tell how much of each layer it will see, so painters lose days on scenery that
never reaches the screen.

This command works that out. A layout artist describes the camera's move, the depth of each layer and any
solid shapes in a JSON file. The command draws one SVG guide for each layer, which shows its painter what
to paint, what to skip and how large a canvas to use.

## Running it
Run `stet build`, which writes the program to tmp/main. Then try the example:

    $ tmp/main examples/valley.json --out tmp/guides --every 24
    layer      depth       canvas  closest frame  pixels to paint  pixels to skip
    sky         6000  3239 x 1078             96        2,451,709       2,632,666
    mountains   2600  3642 x 1469             96        4,425,458       1,499,813
    village     1300  4421 x 1887             96        6,844,167         875,314
    ruin         700  3204 x 1405             65        1,708,541               0

That saves four guides, such as tmp/guides/sky.svg, which you can open in a browser or a paint program.
`--every 24` draws every 24th frame on them, as well as the camera's key frames. Without `--out`, the
command only prints the table. For a shot of your own, see "Writing a shot" below.

The table gives the size of each canvas in pixels. Its scale suits the closest frame, which is the one that
magnifies the layer most. The pixels to paint include a safety border, and the pixels to skip are in frame
but always hidden.

A run that fails gives only its reason. The exit code is 1 for a shot that's refused, 2 for a wrong option
or an unreadable file, and 3 if saving fails. Guides are saved one by one, and each replaces its old file
whole. So after exit code 3, old and new guides may be mixed, and you should run the command again.

## What's proved, and what's only tested
It's proved that the pixels which the program finds to be seen are exactly its area to paint, that none of
them is to be skipped, and that the canvas holds them with their safety border. It's also proved that a
refused shot changes no file.

Finding those pixels, choosing the scale, drawing the guides and adding up the table are only tested,
mostly against a separate ray tracer on random shots. So it isn't proved that a guide marks all that the
camera sees, or that a painting is never enlarged. The last section has the details.

## Reading a guide
One unit of the SVG is one canvas pixel, and the file gives its size in pixels, so it opens in a paint
program at the right scale. A browser shrinks it to fit its window.

| Mark | Meaning |
|-|-|
| Light blue | Seen in some frame. Paint it, leaving it clear only where deeper layers should show through. |
| Dark blue | A solid shape on this layer, unless it's sheer. Paint it opaque, because the deeper guides count on it. |
| Yellow | The safety border, and any gap that's too narrow for the brush. Paint it too. |
| Hatched | In frame, but hidden behind a solid every time. Skip it. |
| White | Never in frame, or a cut-out's air. Leave the air clear. |
| Black rectangle | The canvas. Its size and its place on the stage are in the heading. |
| Numbered frames | The camera at its keys, green at the start and red at the end. `--every N` adds each frame whose number is a multiple of N. All frames count toward the area, drawn or not. |
| Ringed crosses | Alignment crosses, labeled with their stage x and y. Those with the same label are directly behind one another. |
| Magenta cross with two rings | The shared cross. It's at the same stage position on every guide, with the same label, so pin the paintings together by it. It's at "0, 0" if that's inside every canvas, and otherwise at a round position that is. |
| Plain crosses | The center of each numbered frame. In that frame, they line up on screen across all layers. |

A frame's number is on the corner that's at the top left of the screen. If it would cover another
frame's corner, another number or the shared cross there, it stands nearby, and a slanting line joins it
to its own corner. Where there's no room, numbers are left out and the heading says how many. A guide's
first and last are never left out.

If a canvas is small beside its frames or hatching, the lines and crosses on it are drawn finer, so that
its blue shows. Zoom in to see them. Labels and numbers keep their size, and stand beside the canvas if
they'd cover too much of it, each with a line to its cross or corner.

There's a shared cross only if two or more layers are seen, and some area of the stage lies on all of
their canvases. A camera that looks well to one side may leave none. Then place each painting by the
position in its heading. If only the ordinary layers have an area in common, they share a cross
and the cut-outs have none, as the cross's entry in the legend says.

The dashed line is the path of the screen's center. It breaks wherever the camera has reached or passed
the layer. On an ordinary layer, it carries on where the layer is merely hidden.

A cut-out's guide shows only frames that see it, and adds the first, the last and the closest of them.
The camera's path breaks where the cut-out is out of sight, and the heading says when it's first and
last seen. A frame that reaches more than two screen widths beyond the canvas, in canvas pixels, is left
off with its part of the path, unless it's the closest. If it would have been numbered, the heading says
so. It still counts toward the area, and toward "first seen" and "last".

## Writing a shot
A shot is a JSON file. On the stage, x runs right, y runs **down**, and z runs away from the camera,
in any one unit. Each layer is a flat plane at z = `depth`. Angles are in degrees.

```json
{
  "name": "Past the pillar",
  "camera": {"width": 1920, "height": 1080, "field_of_view": 50},
  "keys": [{"frame": 1}, {"frame": 48, "x": 60, "zoom": 1.2, "ease": "smooth"}],
  "layers": [{"name": "garden", "depth": 1000}, {"name": "porch", "depth": 500}],
  "solids": [{"depth": 500, "outline": [[-90, -200], [90, -200], [90, 200], [-90, 200]]}]
}
```

- **camera** has the screen's size in pixels, and the field of view across its width at a zoom of 1.
- **keys** are in rising order of `frame`. Each may set `x`, `y`, `z`, `zoom`, `pan` (to the right),
  `tilt` (up) and `roll` (clockwise). A value that's left out stays as it was, starting from 0, or
  from 1 for the zoom. `ease` shapes the move that arrives at the key: `linear` (the default) or
  `smooth`.
- **layers** each have a `depth`, and a `name` that's used for the guide's file. A layer may be a
  `cutout`.
- **solids** are optional. Each has a `depth` and an `outline` of `[x, y]` points, and may have a
  `name` and `holes`, which is a list of outlines. A solid hides all deeper layers, unless it's
  `sheer`. If a layer has the same depth, the solid is marked on that layer's guide.
- **border** is the safety border, in canvas pixels. It's 32 if it's left out. Only whole frames count
  toward the area to paint, so motion blur can need a wider border.
- **brush** is the width of the painter's brush, in canvas pixels. It's a whole number from 1 to 1000,
  and is 1 if it's left out, which fills nothing. See "Gaps too narrow for the brush" below.

A solid whose depth is exactly that of no layer, or of more than one, gets a warning on standard
error. It may be meant, as for a prop that's made elsewhere, so the shot is accepted and the exit code
stays 0. Solids count from 0.

    field-guides: warning: solids[0] "Pillar" at depth 499 is on no layer, so nobody is told to paint it
    field-guides: warning: solids[1] at depth 500 is on more than one layer: "porch", "vines"

## Cut-outs and sheer solids
Both of these fields are false if they're left out.

**`"cutout": true`** on a layer is for an overlay, such as a tree or an arch. An ordinary layer is an
endless painting, but a cut-out's artwork is just the solids at exactly its depth. All else is air,
including any hole that no other solid fills. The example's ruin is one.
- A frame sees a cut-out only if some artwork reaches the screen, and only those frames count toward
  its scale. So the camera can go through an arch without needing a huge canvas.
- Air is never painted or skipped, and counts in neither column of the table.
- The safety border takes only pixels that hold artwork, as where a shape runs out of frame or behind
  a nearer solid. The canvas still reaches the border's full width beyond the paint on all four sides.
- If no solid is at its depth, the shot is refused:

      field-guides: layer "porch" is a cut-out, but no solid is at its depth

**`"sheer": true`** on a solid is for leaves, glass or smoke. It's artwork, and is marked light blue. It
hides nothing and makes no pixel opaque, on any kind of layer, and is warned of like any solid.

## Gaps too narrow for the brush
Stopping at the edges of a thin strip takes longer than painting across it. So once the paint and the
border are worked out, a hatched or white pixel stays as it is only if it lies in some upright square,
`brush` pixels on a side, that holds no paint and no border. Any other becomes safety border.
- A gap of 36 pixels is left by a brush of 36, and filled by one of 37. A tapering gap is filled only
  where it's too narrow.
- The square may reach beyond the canvas, so a thin strip outside the canvas stays hatched.
- Filled pixels are yellow, and count as pixels to paint and not to skip. They get no border of their own.
- A cut-out's air is never filled, however narrow it is, since paint there could show on screen.
- The light and dark blue don't change, and nor does the canvas's size, scale or place.

A brush over 1 is named in the heading:

    Canvas 204 × 104 px, with a 2 px safety border and a 37 px brush

## Limits
- Only about twelve keys are drawn, spread evenly over the shot, so one that matters may not be. Use
  `--every N` to draw more frames. All frames count toward the area either way.
- The guide of a layer that's been renamed or removed stays in the folder. Delete it, so that nobody
  paints from it.
- An importer may refuse a very large guide, such as one that's tens of thousands of pixels wide or over
  10 MB.

## The proofs and tests in detail
`stet prove --thorough` checks the proofs, and `stet test --thorough --scripts` runs the tests.

**Proved about a layer's areas.** The program first finds which pixels are seen, which are in frame and
which are air. Then it sorts them into paint, border and skip, and only that sorting is proved:
- The area to paint is exactly the seen pixels, and none of them is marked skippable.
- Every pixel within the shot's `border` of a seen one is on the canvas, isn't skippable, and is in the
  paint or the border unless it's air.
- The border holds no other pixel, except in a gap that's too narrow for the shot's `brush`.
- Every pixel to skip, and every white one that isn't air, lies in a brush-sized square with nothing to
  paint in it.
- Whatever the brush, all of the border is on the canvas, and no side of the canvas is further than
  `border` from the paint.
- The skippable area is exactly what's in frame and in neither the paint nor the border.
- Only pixels in the area to paint are marked opaque. Which of them are opaque is only tested.
- On a cut-out, no pixel of air is in the paint, the border or the skippable area.

**Proved about the rest of a run:**
- Unless the shot is refused, each frame from the first key to the last belongs to exactly one of the
  camera's views, and each layer is worked out once. Where the camera is in each view, and that a view
  of several frames is a hold, are only tested.
- Adding a frame's pixels to a layer loses none that were already there. That every frame's pixels are
  added is only tested.
- Rounding an edge outward to whole pixels loses at most two millionths of a pixel.
- A shot is refused if a cut-out has no solid. Which other shots are refused or accepted is only tested.
- No guide is saved until every layer has been worked out. A refused shot, or a run without `--out`,
  saves nothing and makes no folder.
- A run with `--out` succeeds only after it has saved as many guides as there are layers, with no save
  failing. That each layer gets a file of its own, with the right guide in it, is only tested.
- Every solid that isn't on exactly one layer gets one warning, in the shot's order, and no other solid
  gets any. A run that succeeds prints a line for each, and a run that fails prints none. What the lines
  say is only tested.
- The shared cross's position is never off the canvas of a layer that shares it. All else about that
  cross is only tested, including that there is one when there should be, and where each canvas lies
  on the stage.

**Only tested.** The tests read finished guides as a painter would, by their colors and their legends.
- The ray tracer checks random shots with up to five layers, four keys, 13 frames and ten solids. It
  checks the marks on sampled pixels, the scale, the frames and the path. The same shots test the crosses,
  the heading and the table, that a sheer solid hides nothing, and that the brush changes no blue or canvas.
- Other random shots are crowded or have tiny canvases. Each frame's number has to lead to its own corner,
  and cover no other corner or number. At least three quarters of a small canvas's blue has to show between
  the marks. How much of the yellow shows isn't measured.
- Longer shots, more solids, wide borders, exact ties and reading the shot are tested by examples, and
  saving is tested on a simulated disk that fails or loses power.
- The tests have their own SVG reader and estimate the width of lettering, so they don't show how a paint
  program draws a guide. That librsvg finds a guide's size, and that Chromium shrinks it to fit, were only
  tried by hand.

**Checked at run time.** Each run checks the range of every number in the shot, that each layer can be
covered by a canvas, and that no guide would replace the shot's file. NOTES.md lists the limits.

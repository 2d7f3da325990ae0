# Reviews

## 2027-01-08, at b23f990
Two bugs, one in the drawing and one in speed. I found no wrong area, canvas or table.

### What I tried
- 2,000 small random shots against a separate polygon clipper, with cut-outs, sheer solids, holes,
  brushes, turns, repeated solids and edges that coincide. On the 4,413 layers that were seen and small
  enough to compare, every pixel of all four zones matched, as did the scale, the place and the counts.
- 6,000 shots with extreme numbers. Each was worked out or refused, with no panic.
- Odd names, and shots that were cut short, doubled or had a field twice. Links, pipes, a guide aimed at
  the shot's own file, and four runs into one folder at once. Nothing was lost.
- Crowded scenery, such as leaves, fences and traced outlines, in holds, long pans and trucks.
- About fifteen guides in Chromium. I tried no paint program.

### Bug 1: a small cut-out's area to paint can be wholly covered by the guide's own marks
The camera pulls back from a bird:

```json
{"name": "T", "camera": {"width": 1920, "height": 1080, "field_of_view": 50},
 "keys": [{"frame": 1}, {"frame": 48, "z": -9000}],
 "layers": [{"name": "sky", "depth": 5000}, {"name": "bird", "depth": 500, "cutout": true}],
 "solids": [{"depth": 500, "outline": [[-100, -60], [-90, -55], [-80, -60], [-90, -50]]}]}
```

- **Right answer:** bird.svg shows the bird in dark blue. The table gives it 986 pixels to paint on a
  147 x 107 canvas, and SPEC.md says that a guide "draws the exact area that each painter must cover".
- **What happened:** it exits with 0 and no warning, but no blue shows on the canvas, even zoomed in. The
  shared cross and the canvas's edge, in lines over 40 px thick, cover all of the bird. The painter has
  to delete those marks to find it. With `"z": -3000`, its middle and both wing tips are covered.

### Bug 2: a camera that holds still takes minutes to give one frame's answer
Take grass.json from test/grass.sh, and set its keys to `[{"frame": 1}, {"frame": 1440}]`, which is a
locked camera for one minute of film.

- **Right answer:** the table within seconds. All the frames are the same, and with just
  `[{"frame": 1}]` it takes 0.35 s.
- **What happened:** it printed the same table after 4 min 54 s, without `--out`. A ten-second hold on a
  tree of 3,000 leaves took 79 s, against 0.8 s for one frame.

### For the owner to decide
These may be meant, but could hurt. The camera is 1920 x 1080, with a field of view of 50.
- **An old guide stays.** Rename the example's "village" to "town" and run it again. village.svg stays
  beside town.svg with no warning, so someone could paint from it.
- **Frame numbers cover one another.** Move from x 0 to 10 in frames 1 to 120, with `--every 1`. Only 48 of
  the 120 numbers can be read, and the green "1" is under the red "120".
- **A key that matters may not be drawn.** Of 13 keys, the twelfth is left out, even when it's the only
  one that goes out to x 3000. The area is right, but three quarters of the canvas has no numbered
  frame. README.md doesn't give the limit of twelve.
- **A sheer solid on an ordinary layer can't be found on its guide.** It's light blue on light blue, so
  the guide is the same to the byte without it, and its painter isn't shown where the glass is.
- **The million-pixel limit refuses shots with small canvases.** A cut-out post, 5 by 40 at depth 100,
  gets a move from x 0 to 50000 refused, though its own canvas would be under 1,000 px tall.
- **Flying through smoke is a matter of luck.** Take a sheer cut-out, 100 square at depth 500, and a
  truck over frames 1 to 96. Ending at z 792 asks for 25399 x 25399 px, at 800 for 65258 x 65258, and at
  791 the shot is refused. This follows from the settled rule that the scale has no cap.
- **The brush leaves narrow air.** A 10 px gap between a cut-out's pales stays white with a brush of 37.
  That's NOTES.md's open question. I'd keep it, since paint there would show on screen.
- **`"brush": 36.0` and `"frame": 1.0` are refused,** though an exporter may write whole numbers so.

## 2027-01-08, second review, at 91f52af
One new bug, in the frame numbers. I found no wrong area, canvas or table. The code hasn't changed since
the review above, so its two bugs still stand.

### What I tried
- 300 random shots at 1920 x 1080, each written in eight other ways: played backwards, with a key in
  every frame, reordered, with repeated points, cut into triangles, in two other units, and moved 100,000
  units away. Fifteen were refused in every form. The rest gave the same four zones, except that moving
  changed six counts by a pixel or two, on canvases over 400,000 px wide.
- One frame each of a net, a fence with 19,701 holes, 6,000 bricks, 4,800 triangles, rain, wires and an
  outline of 100,000 points. None took much over a second, and the bricks and triangles didn't leak.
  200 cut-outs over 240 frames took 24 s.
- What exporters write: a byte-order mark, UTF-16, nulls, `-0.0`, NaN, and names that look alike.
- Odd options and folders, a full standard output, and a save cut short, which left the old guides whole.
- About a dozen guides in Chromium, and eight in librsvg 2.54. I tried no paint program.

### Bug: in a sideways move, a frame's number lands on another frame's corner
```json
{"name": "T", "camera": {"width": 1920, "height": 1080, "field_of_view": 50},
 "keys": [{"frame": 1}, {"frame": 12, "x": 10}, {"frame": 24, "x": 88},
          {"frame": 36, "x": 166}, {"frame": 48, "x": 400}],
 "layers": [{"name": "sky", "depth": 1000}]}
```

- **Right answer:** a painter can tell from sky.svg which frame each number names, since SPEC.md asks for
  "numbered camera frames". Frames 12, 24 and 36 have their top left corners at x 53, 213 and 374.
- **What happened:** "12" is at x 213, on frame 24's corner, and "24" is at 373, on frame 36's. "36" is at
  534, on no corner. All three frames are purple and have their tops on one line, while "1" and "48" are
  on their own corners. So the guide reads as if frame 24 were 12, and 36 were 24.
- **It needs no special numbers.** With the keys `[{"frame": 1}, {"frame": 48, "x": 300, "ease": "smooth"}]`
  and `--every 4`, the camera only moves right, but the numbers read 1, 12, 4, 24, 8, 16, 20, 32, 28, 36,
  44, 40, 48 from the left. "32" is on the red frame's corner. Unlike in the review above, no number is
  covered, so each can be read and believed.

### For the owner to decide
These may be meant, but could hurt. The camera is 1920 x 1080, with a field of view of 50.
- **Some guides don't open at their own scale in librsvg,** though README.md says that a guide "opens in a
  paint program at the right scale". Try these in the studio's own program:
  - A cut-out, 200 square at depth 500, in a pull-back from z 0 to -9000, has an 888 x 888 canvas on a
    40553 x 31225 sheet. librsvg draws it only when it's shrunk.
  - A cut-out net of 700 slanting strands, at 3840 x 2160 in a short sideways move, gives an 11 MB guide.
    Chromium draws it, but librsvg, with its default limits, gives an XML error. One of 9 MB opens.
  - `rsvg_handle_get_intrinsic_size_in_pixels` finds no size in any guide, even the example's. It does
    once the SVG's `style` is deleted. The older `rsvg_handle_get_dimensions` is right either way.
- **A rounded corner opens a crack that has to be painted.** At depth 500, put the solids
  `[[-300, -200], [300, -200], [300, 100], [-100, 33.333], [-300, 0]]` and
  `[[-300, 0], [300, 100], [300, 200], [-300, 200]]`. The crack is about a thousandth of a pixel wide, and
  a sky at depth 2000 gets 149,760 pixels to paint. With 33.333333333333336 it's never seen. This follows
  NOTES.md's limit of a millionth of a pixel, but drawing programs often round to three places.
- **An ordinary layer's guide can show a path that the camera never took.** Fly through the layer, move
  sideways beyond it, and back out. A straight dashed line joins the two crossings, where a cut-out's
  path would break.

import ./painter { Guide }
import ./samples { Sample, cutout_wall, guide_for, guides_for, path_in, pillar }
import ./viewer

test "the areas are drawn in the canvas's own pixels" {
  scene = Sample { solids: [pillar(50, -99, -10)], border: 5 }.shot()
  svg = guide_for(scene)
  expect path_in(svg, "canvas") == "M0 0h130v110h-130z"
  expect path_in(svg, "paint") == "M5 5h120v100h-120v-100z"
  expect path_in(svg, "border") == "M0 0h130v110h-130v-110zM5 5h120v100h-120v-100z"
  expect path_in(svg, "skip") == "M-75 5h75v100h-75v-100z"
  expect svg.contains("Canvas 130 × 110 px, with a 5 px safety border")
  expect svg.contains("Top left of canvas at x -25, y -55. 1 px to a stage unit.")
}

test "a layer that's never seen gets a guide that says so" {
  svg = guide_for(Sample { keys: `{"frame": 1, "z": 200}` }.shot())
  expect viewer.elements_of(svg).filter(element => element.tag == "text").map(line => line.text)
    == ["Test: wall", "Nothing to paint: the camera never sees this layer."]
}

test "names are escaped" {
  scene = Sample { name: "<Tom & Co>" }.shot()
  expect guide_for(scene).contains("<title>&lt;Tom &amp; Co&gt;: wall</title>")
}

test "each key's frame is drawn and numbered, unless the camera has passed the layer" {
  svg = guide_for(
    Sample { keys: `{"frame": 1}, {"frame": 3, "x": 50}, {"frame": 4, "z": 150}` }.shot()
  )
  expect path_in(svg, "frame-1").starts_with("M32 32L232 32L232 132L32 132z")
  expect path_in(svg, "frame-3").starts_with("M82 32L282 32L282 132L82 132z")
  expect path_in(svg, "camera-path") == "M132 82L157 82L182 82"
  expect svg.contains(">1</text>") and svg.contains(">3</text>") and not svg.contains("frame-4")
}

test "a cross is drawn at the stage position that it's labeled with" {
  svg = guide_for(Sample {}.shot())
  expect svg.contains("<circle cx='232' cy='32'") and svg.contains(">100, -50</text>")
  expect svg.contains("<circle cx='132' cy='82'") and svg.contains(">0, 0</text>")
}

test "a solid is marked on the layer at its own depth" {
  svg = guide_for(Sample { solids: [pillar(100, 60, 500), pillar(101, 0, 9)] }.shot())
  expect path_in(svg, "solid") == "M192 32h40v100h-40v-100z"
  expect path_in(svg, "paint") == "M32 32h200v100h-200v-100z"
}

// A pixel is one unit on the house, and two on the garden. The house's wall fills the right of the
// screen, apart from a window.
const house = Sample {
  name: "House",
  camera: `{"width": 12, "height": 8, "field_of_view": 90}`,
  layers: `{"name": "garden", "depth": 12}, {"name": "house", "depth": 6}`,
  solids: [
    """
      \{"depth": 6, "outline": [[-3, -9], [9, -9], [9, 9], [-3, 9]],
       "holes": [[[1, -1], [4, -1], [4, 1], [1, 1]]]}
      """,
  ],
  border: 1,
}

fn house_guide(layer: Int) -> Guide { Guide.of_seen(guides_for(house.shot())[layer]) }

test "a window is left clear on its own layer" {
  expect house_guide(1).letters((-1, 0), (15, 10)) == [
    ".bbbbbbbbbbbbbb.",
    ".bpppOOOOOOOOOb.",
    ".bpppOOOOOOOOOb.",
    ".bpppOOOOOOOOOb.",
    ".bpppOOOOpppOOb.",
    ".bpppOOOOpppOOb.",
    ".bpppOOOOOOOOOb.",
    ".bpppOOOOOOOOOb.",
    ".bpppOOOOOOOOOb.",
    ".bbbbbbbbbbbbbb.",
  ]
}

test "what's behind a window is painted, and what's behind its wall is skipped" {
  expect house_guide(0).letters((-1, 0), (15, 10)) == [
    ".bbbbb..........",
    ".bpppb////////..",
    ".bpppb////////..",
    ".bpppb//bbbbb/..",
    ".bpppb//bpppb/..",
    ".bpppb//bpppb/..",
    ".bpppb//bbbbb/..",
    ".bpppb////////..",
    ".bpppb////////..",
    ".bbbbb..........",
  ]
}

// In frame 2, the ray through x 2.25 of the house lands at x 3.5 of the garden.
test "the very edge of a wall is marked opaque, since the garden behind it is skipped" {
  wall = house.solids[0].replace("[-3,", "[2.9,").replace("[9,", "[-9,")
  keys = `{"frame": 1}, {"frame": 2, "x": 1}`
  scene = Sample { ..house, keys, solids: [wall], border: 0 }.shot()
  [garden, near] =
    guides_for(scene).map(svg => Guide.of_seen(svg)) else panic("there are two layers")
  expect garden.letters((-6, 0), (7, 1)) == ["////////ppppp"]
  expect near.letters((0, 0), (13, 1)) == ["OOOOOOOOOpppp"]
}

test "a rope that fills no whole pixel is still marked" {
  rope = `{"depth": 100, "outline": [[0.1, -99], [1.9, -99], [1.9, 99], [0.1, 99]]}`
  expect path_in(guide_for(Sample { solids: [rope] }.shot()), "solid") == "M132 32h2v100h-2v-100z"
}

test "the marks have the colors that the README gives them" {
  garden = house_guide(0)
  expect garden.legend == Map.of_pairs([
    ("#bfe0f2", :paint),   // light blue
    ("#84b9dc", :opaque),  // dark blue
    ("#ffd477", :border),  // yellow
    ("url(#hatch)", :skip),
    ("#fff", :blank),
  ])

  // The hatching is a gray stripe on a paler gray.
  [ground, stripe] = garden.parts("hatch", "rect") else panic("the pattern has two parts")
  expect ground.get("fill") == "#f1f1f1" and stripe.get("fill") == "#b9b9b9"
  expect 0.0 < stripe.number("width") < ground.number("width")
  expect garden.parts("hatch", "pattern")[0].get("width") == ground.get("width")

  [edge] = garden.parts("canvas", "path") else panic("the canvas has one edge")
  expect edge.get("stroke") == "#22303c" and edge.number("stroke-width") > 0.0
  expect garden.parts("legend", "text")[4].text == "Canvas edge"
  expect garden.parts("legend", "path")[4].get("stroke") == edge.get("stroke")

  // magenta
  expect garden.parts("shared-cross", "path").map(arms => arms.get("stroke")) == ["#c2188f"]
}

test "a move is drawn half as long on a layer that's twice as far" {
  scene = Sample { ..house, keys: `{"frame": 1}, {"frame": 2, "x": -4}`, solids: [] }.shot()
  [garden, near] = guides_for(scene) else panic("there are two layers")
  expect garden.contains("Depth 12. ") and near.contains("Depth 6. ")
  expect path_in(garden, "camera-path") == "M9 5L7 5"
    and path_in(near, "camera-path") == "M11 5L7 5"
  expect path_in(garden, "frame-1").starts_with("M3 1L15 1L15 9L3 9z")
  expect path_in(near, "frame-1").starts_with("M5 1L17 1L17 9L5 9z")
  for (svg, columns) in [(garden, [3.0, 1.0]), (near, [5.0, 1.0])] {
    numbers = Guide.of_seen(svg).parts("numbers", "text")
    expect numbers.map(number => number.number("x")) == columns
  }
}

test "the heading places even the far end of a very long canvas" {
  zoom = each(0.00123456789, 1.00000049, 987.654321)
  far = 999_000.0 / zoom
  keys = "\{\"frame\": 1, \"zoom\": {zoom}}, \{\"frame\": 2, \"x\": {far}}"
  long = Guide.of_seen(guide_for(Sample { keys }.shot()))
  expect (long.to_pixels(vec2(far, 0.0)) - vec2(999_132.0, 82.0)).length() < 0.1
}

test "a wide border is drawn at its full width" {
  border = each(33, 1000, 100_000)
  wide = Guide.of_seen(guide_for(Sample { border }.shot()))
  expect wide.canvas().size() == vec2(F64(200 + 2 * border), F64(100 + 2 * border))
  expect wide.letters((border - 1, border - 1), (border + 1, border + 1)) == ["bb", "bp"]
  expect wide.letters((-1, -1), (1, 1)) == ["..", ".b"]
}

test "a layer that's only seen between the twelve drawn keys still gets a numbered frame" {
  keys = List.filled_by(100, frame => {
    "\{\"frame\": {frame}, \"x\": {frame}, \"z\": {if frame == 4 { 0 } else { 150 }}}"
  })

  expect guide_for(Sample { keys: keys.join(",") }.shot()).contains("id='frame-4'")
}

test "a canvas that starts a hair before the origin isn't placed at -0" {
  scene = Sample { keys: `{"frame": 1, "x": 99.9999, "y": 50}`, border: 0 }.shot()
  placed = Guide.of_seen(guide_for(scene))
  expect placed.heading[3] == "Top left of canvas at x 0, y 0. 1 px to a stage unit."
}

test "a cut-out's path breaks where the camera loses sight of it" {
  keys = `{"frame": 0}, {"frame": 20, "x": 2000}`
  posts = "{pillar(100, 240, 260)}, {pillar(100, 740, 760)}"
  svg = guide_for(Sample { keys, layers: cutout_wall, solids: [posts], border: 0 }.shot())
  expect path_in(svg, "camera-path") == "M-40 50L60 50M460 50L560 50"
  expect svg.count("id='frame-") == 2 and svg.contains("'frame-2'") and svg.contains("'frame-8'")
}

test "a lamp post's sheet is the same size, however far the pan goes on" {
  papers = [10, 1000].map(last => {
    keys = "\{\"frame\": 0}, \{\"frame\": {last}, \"x\": {100 * last}}"
    svg = guide_for(Sample { keys, layers: cutout_wall, solids: [pillar(100, 240, 260)] }.shot())
    Guide.of_seen(svg).paper
  })

  // The two frames that see it span 300 pixels.
  expect papers[0] == papers[1] and 300.0 < papers[0].size().x < 340.0
}

test "only a cut-out's guide says when it's seen, and to leave the white clear" {
  layers = house.layers.replace(`"depth": 6}`, `"depth": 6, "cutout": true}`)
  [garden, near] = guides_for(Sample { ..house, layers }.shot()).map(svg => Guide.of_seen(svg))
    else panic("there are two layers")
  expect near.heading[4..] == ["Cut-out, first seen in frame 1 and last in frame 1."]
  expect near.parts("legend", "text")[4].text == "Leave clear"
  expect near.parts("legend", "path")[4].get("fill") == "#fff"
  expect garden.heading.size == 4
  expect garden.parts("legend", "text").all(words => words.text != "Leave clear")
}

test "the heading names a brush that's over 1" {
  (brush, ending) = each((1, ""), (2, " and a 2 px brush"), (37, " and a 37 px brush"))
  scene = Sample { border: 2, brush }.shot()
  expect Guide.of_seen(guide_for(scene)).heading[1]
    == "Canvas 204 × 104 px, with a 2 px safety border{ending}"
}

// A width or a height in the style overrides the attribute, and an importer has no window to go by.
test "an importer finds the sheet's size in pixels" {
  root = viewer.elements_of(guide_for(Sample {}.shot()))[0]
  expect root.point("width", "height") == vec2(292.0, 241.0)
  expect root.get("style").split(';').all(rule => rule.cut(':').0 is not "width" | "height")
}

// The post is 20 pixels wide, and as tall as the frames. From z -310, they reach 400 beyond it.
test "a frame may reach two screen widths beyond a cut-out's canvas, and no more" {
  (z, note) = each(
    (-310.0, none),
    (-311.0, some("1 frame left off, for reaching more than two screen widths beyond the canvas.")),
  )
  keys = "\{\"frame\": 1}, \{\"frame\": 2, \"z\": {z}}"
  svg = guide_for(
    Sample { keys, layers: cutout_wall, solids: [pillar(100, -10, 10)], border: 0 }.shot()
  )
  post = Guide.of_seen(svg)
  expect post.heading[4] == "Cut-out, first seen in frame 1 and last in frame 2."
  expect post.heading.get(5) == note and svg.contains("frame-2") == (note is none)
}

test "a cut-out's closest frame is drawn, however far it reaches" {
  speck = `{"depth": 100, "outline": [[0, 0], [9, 0], [0, 9]]}`
  svg = guide_for(
    Sample { keys: `{"frame": 1, "pan": 42}`, layers: cutout_wall, solids: [speck] }.shot()
  )
  expect svg.contains("frame-1") and not svg.contains("left off")
  expect Guide.of_seen(svg).paper.size().x > 1000.0
}

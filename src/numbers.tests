// Reads the frames' numbers on finished guides, as a painter does.
import vectors { vec2 }
import server/scenarios { CommandResult }
import ./command { run_shot, saved_guide, saved_path, with_tool }
import ./painter { Guide, box_of, drawing_slack, is_near }
import ./plane { Bounds, Point }
import ./random_shots { SmallInterval, crowded_shot, random_shot, speck_shot }
import ./samples { Sample, board, full_size, guides_for }
import ./shot { Shot }

// Returns each drawn frame's id and its top left corner.
fn corners_on(guide: Guide) -> List<(Text, Point)> {
  outlines = guide.elements.filter(element => element.get("id").starts_with("frame-"))
  outlines.map(outline => (outline.get("id"), outline.lines()[0][0]))
}

// Checks that each number is on its own frame's corner or joined to it, and covers no other corner
// or number. Returns the numbers.
pub fn check_numbers(guide: Guide) -> List<Text> {
  corners = corners_on(guide)
  names = guide.parts("numbers", "text").map(number => number.text)
  badges = guide.parts("numbers", "path")
  ids = names.map(name => "frame-{name.cut_text("–").0}")
  for index, id in ids {
    box = box_of(badges[index])
    (_, own) = corners.first_where(corner => corner.0 == id) else panic("its frame is drawn")
    expect corners.all(corner => corner.0 == id or not box.has(corner.1))
    expect badges[..index].all(other => not box_of(other).meets(box))
    leaders = guide.parts("leaders", "path").filter(leader => {
      ends = leader.lines()[0]
      is_near(ends[0], own, drawing_slack) and box.grown(drawing_slack).has(ends[1])
    })

    expect is_near(box.center(), own, drawing_slack)
      or leaders.any(leader => leader.get("stroke") == badges[index].get("fill"))
  }

  // The first and the last are never left out, and the heading counts those that are.
  expect ids[0] == corners[0].0 and ids[ids.size - 1] == corners[corners.size - 1].0
  missing = corners.size - names.size
  notes = guide.heading.filter(line => line.contains("left out"))
  expect notes.size == min(missing, 1)
  expect notes.all(
    note => note == "{missing.with_noun("frame number")} left out, for lack of room."
  )
  names
}

// Whether two lines of two points each cross, away from their ends.
fn do_cross(a: [Point], b: [Point]) -> Bool {
  [(a, b), (b, a)].all(((line, other)) => {
    way = (line[1] - line[0]).normalize_or_zero()
    sides = other.map(end => way.cross(end - line[0]))
    sides[0] * sides[1] < 0.0 and sides.all(side => side.abs() > 2.0 * drawing_slack)
  })
}

// A line can be followed if it's long enough to see, slants away from its frame's edges, and
// passes under no number and across no other line.
fn check_leaders(guide: Guide) {
  badges = guide.parts("numbers", "path").map(badge => box_of(badge))
  colors = guide.parts("numbers", "path").map(badge => badge.get("fill"))
  drawn = guide.parts("leaders", "path").filter(leader => colors.has(leader.get("stroke")))
  leaders = drawn.map(leader => leader.lines()[0])

  // Lines from corners that are about a line's usual width apart can't help but overlap there.
  trunks = drawn.map(leader => {
    ends = leader.lines()[0]
    [ends[0] + (ends[1] - ends[0]).normalize_or_zero() * 0.27 * guide.unit(), ends[1]]
  })

  expect trunks.all(trunk => trunks.all(other => not do_cross(trunk, other)))
  outlines = guide.elements.filter(element => element.get("id").starts_with("frame-"))
  expect drawn.all(leader => leader.number("stroke-width") > 0.0)
  for leader in leaders {
    [start, end] = leader else panic("a leader is straight")
    expect (end - start).length() > badges[0].size().y / 2.0
    for step in 0..20 {
      expect not badges.any(box => box.has(start.mix(end, F64(step) / 20.0)))
    }

    way = (end - start).normalize_or_zero()
    expect outlines.map(outline => outline.lines()[0]).any(corners => {
      edges = [corners[1], corners[3]].map(corner => (corner - corners[0]).normalize_or_zero())
      is_near(corners[0], start, drawing_slack) and edges.all(edge => edge.cross(way).abs() > 0.2)
    })
  }
}

// A number leaves its corner, or is left out, only if some other mark or a small canvas is near it.
fn check_uncrowded(guide: Guide) {
  corners = corners_on(guide).map(corner => corner.1)
  badges = guide.parts("numbers", "path").map(badge => box_of(badge))
  widest = badges.map(box => box.size().x).max_by(width => width) else panic("there's a number")
  leaders = guide.parts("leaders", "path").map(leader => box_of(leader))
  crosses = guide.parts("shared-cross", "path").map(arms => box_of(arms))
  for corner in corners {
    around = Bounds { low: corner, high: corner }.grown(3.0 * widest)
    expect badges.any(box => is_near(box.center(), corner, drawing_slack))
      or corners.count(other => around.has(other)) > 1
      or around.meets_any(crosses + badges.filter(box => box.has(corner)))
      or (guide.is_small() and around.meets(guide.canvas()))
      or leaders.count(box => box.meets(around)) > 2
  }
}

fn check_guides(scene: Shot, interval: SmallInterval?) {
  for svg in guides_for(scene, interval) {
    guide = Guide.of(svg) else continue
    names = check_numbers(guide)
    expect names.size >= min(corners_on(guide).size, 3)
    check_leaders(guide)
    check_uncrowded(guide)
  }
}

// Random runs found faults with these shots. Rounding their numbers could make them easy.
const corners_a_hair_apart: [u8] = embed "hard_shots/corners_a_hair_apart.json"
const last_number_in_a_crowd: [u8] = embed "hard_shots/last_number_in_a_crowd.json"
const last_number_beside_first: [u8] = embed "hard_shots/last_number_beside_first.json"
const corner_below_shared_cross: [u8] = embed "hard_shots/corner_below_shared_cross.json"
const corner_between_two: [u8] = embed "hard_shots/corner_between_two.json"

const open_sky = Sample { camera: full_size, layers: `{"name": "sky", "depth": 1000}` }

fn sky_summary(canvas: Str, pixels: Str) -> CommandResult {
  CommandResult {
    stdout: """
      layer  depth       canvas  closest frame  pixels to paint  pixels to skip
      sky     1000  {canvas}              1        {pixels}               0

      """,
  }
}

test "I can tell which frame each number names" (seed: u64, interval: SmallInterval?) {
  check_guides(random_shot(seed), interval)
}

test "I can tell which frame each number names, however crowded they are" (
  seed: u64,
  interval: SmallInterval?,
) {
  check_guides(crowded_shot(seed), interval)
}

test "I can tell which frame each number names, however small the canvas" (
  seed: u64,
  interval: SmallInterval?,
) {
  for svg in guides_for(speck_shot(seed), interval) {
    guide = Guide.of_seen(svg)
    _ = check_numbers(guide)
    check_leaders(guide)
  }
}

test "frames whose corners are a hair apart don't shut one another's numbers in" {
  check_guides(shot.parse(corners_a_hair_apart), none)
}

test "a last number that's hemmed in has no line under the first, or across its line" {
  check_guides(shot.parse(last_number_in_a_crowd), 1)
  check_guides(shot.parse(last_number_beside_first), none)
}

test "a corner between two others isn't shut in by their numbers" {
  check_guides(shot.parse(corner_between_two), 2)
}

test "a corner between the shared cross and its label has its number" {
  check_guides(shot.parse(corner_below_shared_cross), 4)
}

test "in a sideways move, no number sits on another frame's corner" with scenarios {
  keys = """
    \{"frame": 1}, \{"frame": 12, "x": 10}, \{"frame": 24, "x": 88}, \{"frame": 36, "x": 166},
    \{"frame": 48, "x": 400}
    """
  sample = Sample { ..open_sky, keys }
  with_tool(() => {
    expect run_shot(sample) == sky_summary("2808 x 1144", "3,212,352")
    expect check_numbers(saved_guide("sky")) == ["1", "12", "24", "36", "48"]
  })
}

test "each frame of an eased move has its number" with scenarios {
  sample = Sample { ..open_sky, keys: `{"frame": 1}, {"frame": 48, "x": 300, "ease": "smooth"}` }
  with_tool(() => {
    expect run_shot(sample, "--out guides --every 4") == sky_summary("2602 x 1144", "2,976,688")
    expect check_numbers(saved_guide("sky")).join(" ") == "1 4 8 12 16 20 24 28 32 36 40 44 48"
  })
}

test "in a creep, numbers are left out, but not the first or the last" with scenarios {
  sample = Sample { ..open_sky, keys: `{"frame": 1}, {"frame": 120, "x": 10}` }
  with_tool(() => {
    expect run_shot(sample, "--out guides --every 1") == sky_summary("2005 x 1144", "2,293,720")
    names = check_numbers(saved_guide("sky"))
    expect names.has("1") and names.has("120") and names.size < 120
  })
}

test "a frame that stands on its side has its number at its top right on the sheet" with scenarios {
  sample = Sample {
    keys: `{"frame": 1}, {"frame": 4, "zoom": 2, "roll": 90}`,
    layers: `{"name": "sky", "depth": 1000}, {"name": "porch", "depth": 500}`,
    solids: [board(500, -103, -400, 103, 400)],
    border: 2,
  }

  with_tool(() => {
    expect run_shot(sample) == CommandResult {
      stdout: """
        layer  depth     canvas  closest frame  pixels to paint  pixels to skip
        sky     1000  404 x 284              4           70,743          17,940
        porch    500  404 x 284              4           89,210               0

        """,
    }

    guide = saved_guide("sky")
    expect check_numbers(guide) == ["1", "4"]
    frame = box_of(guide.parts("frame-4", "path")[0])
    badge = box_of(guide.parts("numbers", "path")[1])
    expect frame.size() == vec2(100.0, 200.0)
    expect is_near(badge.center(), vec2(frame.high.x, frame.low.y), drawing_slack)
  })
}

test "a camera that leaves a post and comes back has two numbers on one corner" with scenarios {
  sample = Sample {
    keys: `{"frame": 1}, {"frame": 7, "x": 1200}, {"frame": 13, "x": 0}, {"frame": 20}`,
    layers: `{"name": "sky", "depth": 1000}, {"name": "post", "depth": 500, "cutout": true}`,
    solids: [board(500, -50, -100, 50, 100)],
    border: 2,
  }

  with_tool(() => {
    expect run_shot(sample) == CommandResult {
      stdout: """
        layer  depth     canvas  closest frame  pixels to paint  pixels to skip
        sky     1000  324 x 104              1           33,696               0
        post     500    24 x 44              1              800               0

        """,
    }

    post = saved_guide("post")
    expect check_numbers(post) == ["1", "13–20"]
    expect corners_on(post) is [(_, out), (_, back)] and out == back
    expect saved_path("post").size == 2
    expect post.heading[4] == "Cut-out, first seen in frame 1 and last in frame 20."
  })
}

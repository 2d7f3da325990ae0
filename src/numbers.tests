// Reads the frames' numbers on finished guides, as a painter does.
import ./painter { Guide, box_of }
import ./plane { Bounds, Point }

// A guide rounds its positions by less than this many pixels.
const slack = 0.02

fn is_near(a: Point, b: Point) -> Bool { (a - b).length() <= slack }

// Returns each drawn frame's id and its top left corner.
fn corners_on(guide: Guide) -> List<(Text, Point)> {
  outlines = guide.elements.filter(element => element.get("id").starts_with("frame-"))
  outlines.map(outline => (outline.get("id"), outline.lines()[0][0]))
}

// Checks that each number is on its own frame's corner or joined to it, and covers no other corner
// or number. Returns the numbers.
pub fn check_numbers(guide: Guide) -> List<Text> {
  corners = corners_on(guide)
  names = guide.parts("numbers", "text").map(number => number.text)
  badges = guide.parts("numbers", "path")
  ids = names.map(name => "frame-{name.cut_text("–").0}")
  for index, id in ids {
    box = box_of(badges[index])
    (_, own) = corners.first_where(corner => corner.0 == id) else panic("its frame is drawn")
    expect corners.all(corner => corner.0 == id or not box.has(corner.1))
    expect badges[..index].all(other => not box_of(other).meets(box))
    leaders = guide.parts("leaders", "path").filter(leader => {
      ends = leader.lines()[0]
      is_near(ends[0], own) and box.grown(slack).has(ends[1])
    })

    expect is_near(box.center(), own)
      or leaders.any(leader => leader.get("stroke") == badges[index].get("fill"))
  }

  // The first and the last are never left out, and the heading counts those that are.
  expect ids[0] == corners[0].0 and ids[ids.size - 1] == corners[corners.size - 1].0
  missing = corners.size - names.size
  notes = guide.heading.filter(line => line.contains("left out"))
  expect notes.size == min(missing, 1)
  expect notes.all(
    note => note == "{missing.with_noun("frame number")} left out, for lack of room."
  )
  names
}

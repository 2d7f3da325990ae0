// Places all of a guide's cross labels and frame numbers, before any of them is drawn.
import markup
import ./badges { Badge, Corners }
import ./crosses { Cross, Labeled }
import ./frames { Field }
import ./layout { Layout }
import ./plane { Bounds }
import ./sheet { Sheet }

pub type Labels {
  shared: Labeled?,
  own: List<Labeled>,
  numbers: List<Badge>,
  layout: Layout,
  pub readonly numbers_left_out: Int,
}

pub fn Labels.place(page: Sheet, fields: [Field], depth: F64, shared_cross: Cross?) -> Labels {
  own_crosses = crosses.choose(page, shared_cross)
  corners = Corners.of(page, fields, depth)
  landmarks = corners.boxes() + own_crosses.flat_map(cross => cross.fixed_boxes(page))
  var layout = Layout.new(page, landmarks, reserved: shared_cross?.fixed_boxes(page) else [])

  // The order matters here, since each label takes the best place that those before it have left.
  shared = shared_cross?.place_label(page, edit layout)
  var own = List<Labeled>()
  for cross in own_crosses { own.push(cross.place_label(page, edit layout)) }
  numbers = badges.place(page, fields, corners, edit layout)

  Labels { numbers_left_out: fields.size - numbers.size, shared, own, numbers, layout }
}

// Returns the box around the sheet's drawing and any labels that have moved out of it.
pub fn Labels.extent(self, page: Sheet) -> Bounds {
  Bounds.around(@layout.outliers() + [page.drawing.low, page.drawing.high])
}

pub fn Labels.greatest_width(self, page: Sheet) -> F64 {
  var width = @shared?.cross.label_width(page) else 0.0
  for labeled in @own { width = max(width, labeled.cross.label_width(page)) }
  for badge in @numbers { width = max(width, badge.box.size().x) }
  width
}

// Draws the labels, with their leaders and their crosses.
pub fn Labels.draw(self, page: Sheet) -> Html {
  Html.join([
    @layout.draw_leaders(page),
    crosses.draw_own(page, @own),
    crosses.draw_shared(page, @shared),
    badges.draw(page, @numbers),
  ])
}

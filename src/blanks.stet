// Decides which of a drawing's empty columns and lines are blanks, and how much each one weighs.
import ./dimensions { Width }
import ./drawing { DrawnBox }
import ./geometry { Axis, Span }
import ./tree { Node }

// Empty space counts as a blank if the smallest box would fit in it. Anything less is just a gap.
const least_blank = 3

// The characters by which a centred row's blanks may differ.
const centring_tolerance = 1

// The characters that people leave between boxes, which stand for the layout's gap.
pub table drawn_gap(axis: Axis) -> Int {
  :across => 1
  :down   => 0
}

pub fn fits_in(characters: Int) -> Bool { characters >= least_blank }

pub fn is_centred(ends: Span, width: Span) -> Bool {
  (left, right) = (ends.start - width.start, width.end - ends.end)
  fits_in(min(left, right)) and (left - right).abs() <= centring_tolerance
}

// The weights of the blanks around a column's parts, which are drawn on these lines.
pub fn in_column(drawn: [Span], height: Span) -> List<Int> { weights_around(drawn, height, :down) }

// The weights of the blanks around a row's parts. A centred row keeps its blanks as they're drawn.
pub fn in_row(drawn: [Span], nodes: [Node], width: Span, all_boxes: [DrawnBox]) -> List<Int> {
  if is_centred(drawn[0].joined(drawn[drawn.size - 1]), width) {
    return weights_around(drawn, width, :across)
  }

  taken =
    List.filled_by(drawn.size, at => columns_taken(drawn[at], nodes[at].sizing.width, all_boxes))
  weights_around(taken, width, :across)
}

// A fixed width can be drawn at any size. So a part stands for all the columns of any box that has
// its fixed width and is drawn across it, and what it leaves empty of those is no blank.
fn columns_taken(drawn: Span, width: Width, all_boxes: [DrawnBox]) -> Span {
  if width.stretches { return drawn }
  var span = drawn
  for box in all_boxes {
    if box.sizing.width == width and box.area.across.covers(drawn) {
      span = span.joined(box.area.across)
    }
  }

  span
}

// The weight of the blank before each span, and of the one after the last, or 0 where there's none.
// A blank weighs as much as a box would that was drawn in its place.
fn weights_around(spans: [Span], region: Span, axis: Axis) -> List<Int> {
  List.filled_by(spans.size + 1, index => {
    start = if index == 0 { region.start } else { spans[index - 1].end }
    end = if index == spans.size { region.end } else { spans[index].start }
    if not fits_in(end - start) { return 0 }
    if 0 < index < spans.size { end - start - drawn_gap(axis) } else { end - start }
  })
}

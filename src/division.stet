// Divides a drawing into nested rows and columns, by straight cuts that cross no box.
import ./blanks
import ./drawing { DrawnBox }
import ./geometry { Axis, Rect, Span }
import ./groups { boxes_in_all }
import ./tree { Node, boxes_in, is_spaced }
import ./words { Pixels }

// Boxes that no straight cut can separate, as in a pinwheel.
pub data Interlocked { names: List<Text> }

// The characters by which edges that line up may differ.
const edge_tolerance = 2

pub fn divide(boxes: [DrawnBox], gap: Pixels) -> Node {
  require not boxes.is_empty()
  claim if succeeds { is_permutation(boxes_in(result), boxes) }
  claim if succeeds { is_in_drawn_order(boxes_in(result)) }
  claim if succeeds { is_spaced(result, gap) }

  divide_region(boxes, bounds_of(boxes), boxes, gap)
}

// Each box is drawn left of, or else above, each box that comes after it.
pub spec fn is_in_drawn_order(boxes: [DrawnBox]) -> Bool {
  every j in 0..boxes.size {
    every i in 0..j { boxes[i].area.is_ahead_of(boxes[j].area) }
  }
}

fn bounds_of(boxes: [DrawnBox]) -> Rect {
  require not boxes.is_empty()

  var bounds = boxes[0].area
  for box in boxes { bounds = bounds.joined(box.area) }
  bounds
}

// `boxes` are those in the region, and `all_boxes` those in the whole drawing.
fn divide_region(boxes: [DrawnBox], region: Rect, all_boxes: [DrawnBox], gap: Pixels) -> Node
    fails Interlocked {
  claim if succeeds { is_permutation(boxes_in(result), boxes) }
  claim if succeeds { is_in_drawn_order(boxes_in(result)) }
  claim if succeeds { is_spaced(result, gap) }

  // A grid can be cut either way, and is taken as a column of rows.
  for axis in [Axis.down, Axis.across] {
    bands = match axis {
      :down => join_beside_sidebars(bands_of(boxes, :down), region.across)
      :across => join_staggered(bands_of(boxes, :across))
    }

    if has_cut(bands, region.span(axis)) {
      return divide_bands(bands, region, axis, all_boxes, gap)
    }
  }

  [box] = boxes else fail Interlocked { names: boxes.map(each => each.name) }
  Node.of_box(box)
}

// A cut runs between two bands, or between a band and empty space that has room for a blank. This
// only chooses the axis. Whether that space is a blank can't be known until the band is divided.
fn has_cut(bands: [Band], region: Span) -> Bool {
  [only] = bands else return true
  blanks.fits_in(only.span.start - region.start) or blanks.fits_in(region.end - only.span.end)
}

// The boxes between one cut and the next.
data Band { span: Span, boxes: List<DrawnBox> }

spec fn boxes_of(bands: [Band]) -> [DrawnBox] { bands.flat_map(band => band.boxes) }

// Whether a straight cut runs between each band and the next.
spec fn are_cut(bands: [Band], axis: Axis) -> Bool {
  every at in 0..bands.size { is_cut(boxes_of(bands[..at]), bands[at].boxes, axis) }
}

spec fn is_cut(earlier: [DrawnBox], later: [DrawnBox], axis: Axis) -> Bool {
  every first in earlier {
    every second in later { first.area.span(axis).end <= second.area.span(axis).start }
  }
}

fn bands_of(boxes: [DrawnBox], axis: Axis) -> List<Band> {
  claim is_permutation(boxes_of(result), boxes)
  claim are_cut(result, axis)

  sorted = boxes.sorted_by(each => each.area.span(axis).start)
  var bands = List<Band>()
  for at, box in sorted {
    invariant boxes_of(bands) == sorted[..at]
    invariant if bands.last() is some(band) {
      is_cut(boxes_of(bands[..bands.size - 1]), sorted[at..], axis)
        and every done in band.boxes { done.area.span(axis).end <= band.span.end }
    }

    span = box.area.span(axis)
    if edit bands.last() is some(band) and span.start < band.span.end {
      band.span = band.span.joined(span)
      band.boxes.push(box)
    } else {
      bands.push(Band { span, boxes: [box] })
    }
  }

  bands
}

// Where stories run on past the end of a fixed sidebar, a cut between them would leave a stretching
// blank under a fixed box, and the stories' edges wouldn't line up. So those rows stay together, to
// be cut into columns instead.
fn join_beside_sidebars(take rows: List<Band>, width: Span) -> List<Band> {
  proved require are_cut(rows, :down)
  claim boxes_of(result) == boxes_of(old rows)
  claim are_cut(result, :down)

  var joined = List<Band>()
  for at, row in take rows {
    invariant boxes_of(joined) == boxes_of((old rows)[..at])

    var lower = row
    while joined.last() is some(upper) and stay_together(upper, lower, width) {
      invariant boxes_of(joined) + lower.boxes == boxes_of((old rows)[..at + 1])
      invariant are_cut(joined, :down) and is_cut(boxes_of(joined), lower.boxes, :down)

      lower = Band { span: upper.span.joined(lower.span), boxes: upper.boxes + lower.boxes }
      joined.pop()
    }

    joined.push(lower)
  }

  joined
}

// A drawing can't always tell a header from a sidebar, so this is a plain rule, as in README.md.
fn stay_together(upper: Band, lower: Band, width: Span) -> Bool {
  columns = bands_of(upper.boxes + lower.boxes, :across)
  stories_run_on =
    columns.any(column => column.widens() and column.reaches(upper) and column.reaches(lower))
  stories_run_on
    and ((lacks_sidebar(upper, columns) and not stands_alone(upper, lower, width))
      or (lacks_sidebar(lower, columns) and not stands_alone(lower, upper, width)))
}

fn lacks_sidebar(row: Band, columns: [Band]) -> Bool {
  columns.any(column => not column.widens() and not column.reaches(row))
}

// A centred row belongs to the whole width, unless it lines up, as a story between sidebars does.
fn stands_alone(row: Band, other: Band, width: Span) -> Bool {
  ends = bounds_of(row.boxes).across
  blanks.is_centred(ends, width) and not lines_up(ends, other)
}

fn lines_up(ends: Span, other: Band) -> Bool {
  other.boxes.any(box => (box.area.across.start - ends.start).abs() <= edge_tolerance)
    and other.boxes.any(box => (box.area.across.end - ends.end).abs() <= edge_tolerance)
}

// Each column is stacked alone, so a button that's drawn below a story, and further right, would
// come out beside it. So those two become one column, to be cut into rows instead.
fn join_staggered(take columns: List<Band>) -> List<Band> {
  proved require are_cut(columns, :across)
  claim boxes_of(result) == boxes_of(old columns)
  claim are_cut(result, :across)

  var joined = List<Band>()
  for at, column in take columns {
    invariant boxes_of(joined) == boxes_of((old columns)[..at])

    if edit joined.last() is some(before) and form_one_column(before, column) {
      before.span = before.span.joined(column.span)
      before.boxes.append(column.boxes)
    } else {
      joined.push(column)
    }
  }

  joined
}

fn form_one_column(left: Band, right: Band) -> Bool {
  (left.widens() or right.widens())
    and not bounds_of(left.boxes).down.overlaps(bounds_of(right.boxes).down)
}

// Whether this column has one of the row's boxes.
fn Band.reaches(self, row: Band) -> Bool { @boxes.any(box => box.area.down.overlaps(row.span)) }

fn Band.widens(self) -> Bool { @boxes.any(box => box.sizing.width.stretches) }

fn divide_bands(bands: [Band], region: Rect, axis: Axis, all_boxes: [DrawnBox], gap: Pixels) -> Node
    fails Interlocked {
  proved require are_cut(bands, axis)
  claim if succeeds { is_permutation(boxes_in(result), boxes_of(bands)) }
  claim if succeeds { is_in_drawn_order(boxes_in(result)) }
  claim if succeeds { is_spaced(result, gap) }

  var nodes = List<Node>()
  for index, band in bands {
    invariant is_permutation(boxes_in_all(nodes), boxes_of(bands[..index]))
    invariant is_in_drawn_order(boxes_in_all(nodes))

    nodes.push(divide_region(band.boxes, region.with_span(axis, band.span), all_boxes, gap))
  }

  drawn = bands.map(band => band.span)
  weights = match axis {
    :down => blanks.in_column(drawn, region.down)
    :across => blanks.in_row(drawn, nodes, region.across, all_boxes)
  }

  // A part that turns out to have no blank beside it needs no group.
  if nodes is [only] and weights == [0, 0] { return only }
  groups.build(nodes, drawn, weights, axis, gap)
}

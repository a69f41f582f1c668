// Divides a drawing into nested rows and columns, by straight cuts that cross no box.
import ./drawing { DrawnBox, Extent }
import ./geometry { Axis, Rect, Span }
import ./tracks { Track }
import ./tree { Blank, Node, Part, boxes_in, boxes_in_part, is_spaced }
import ./twins
import ./words { Pixels }

// Boxes that no straight cut can separate, as in a pinwheel.
pub data Interlocked { names: List<Text> }

// Empty space counts as a blank if the smallest box would fit in it. Anything less is just a gap.
const least_blank = 3

// The characters by which a centred row's blanks may differ, and so may edges that line up.
const centring_tolerance = 1
const edge_tolerance = 2

// The characters that people leave between boxes, which stand for the layout's gap.
table drawn_gap(axis: Axis) -> Int {
  :across => 1
  :down   => 0
}

pub fn divide(boxes: [DrawnBox], gap: Pixels) -> Node {
  require not boxes.is_empty()
  claim if succeeds { is_permutation(boxes_in(result), boxes) }
  claim if succeeds { is_in_drawn_order(boxes_in(result)) }
  claim if succeeds { is_spaced(result, gap) }

  divide_region(boxes, bounds_of(boxes), boxes, gap)
}

// Each box is drawn left of, or else above, each box that comes after it.
pub spec fn is_in_drawn_order(boxes: [DrawnBox]) -> Bool {
  every j in 0..boxes.size {
    every i in 0..j { boxes[i].area.is_ahead_of(boxes[j].area) }
  }
}

fn bounds_of(boxes: [DrawnBox]) -> Rect {
  require not boxes.is_empty()

  var bounds = boxes[0].area
  for box in boxes { bounds = bounds.joined(box.area) }
  bounds
}

// `page` has all of the drawing's boxes, and `boxes` those in the region.
fn divide_region(boxes: [DrawnBox], region: Rect, page: [DrawnBox], gap: Pixels) -> Node
    fails Interlocked {
  claim if succeeds { is_permutation(boxes_in(result), boxes) }
  claim if succeeds { is_in_drawn_order(boxes_in(result)) }
  claim if succeeds { is_spaced(result, gap) }

  // A grid can be cut either way, and is taken as a column of rows.
  for axis in [Axis.down, Axis.across] {
    bands = match axis {
      :down => join_beside_sidebars(bands_of(boxes, :down), region.across)
      :across => join_staggered(bands_of(boxes, :across))
    }

    if not is_one_part(blank_weights(bands.map(band => band.span), region.span(axis), axis)) {
      return divide_bands(bands, region, axis, page, gap)
    }
  }

  [box] = boxes else fail Interlocked { names: boxes.map(each => each.name) }
  Node.of_box(box)
}

// The boxes between one cut and the next.
data Band { span: Span, boxes: List<DrawnBox> }

spec fn boxes_of(bands: [Band]) -> [DrawnBox] { bands.flat_map(band => band.boxes) }

// Whether a straight cut runs between each band and the next.
spec fn are_cut(bands: [Band], axis: Axis) -> Bool {
  every at in 0..bands.size { is_cut(boxes_of(bands[..at]), bands[at].boxes, axis) }
}

spec fn is_cut(earlier: [DrawnBox], later: [DrawnBox], axis: Axis) -> Bool {
  every first in earlier {
    every second in later { first.area.span(axis).end <= second.area.span(axis).start }
  }
}

fn bands_of(boxes: [DrawnBox], axis: Axis) -> List<Band> {
  claim is_permutation(boxes_of(result), boxes)
  claim are_cut(result, axis)

  sorted = boxes.sorted_by(each => each.area.span(axis).start)
  var bands = List<Band>()
  for at, box in sorted {
    invariant boxes_of(bands) == sorted[..at]
    invariant if bands.last() is some(band) {
      is_cut(boxes_of(bands[..bands.size - 1]), sorted[at..], axis)
        and every done in band.boxes { done.area.span(axis).end <= band.span.end }
    }

    span = box.area.span(axis)
    if edit bands.last() is some(band) and span.start < band.span.end {
      band.span = band.span.joined(span)
      band.boxes.push(box)
    } else {
      bands.push(Band { span, boxes: [box] })
    }
  }

  bands
}

// Where stories run on past the end of a fixed sidebar, a cut between them would leave a stretching
// blank under a fixed box, and the stories' edges wouldn't line up. So those rows stay together, to
// be cut into columns instead.
fn join_beside_sidebars(take rows: List<Band>, width: Span) -> List<Band> {
  proved require are_cut(rows, :down)
  claim boxes_of(result) == boxes_of(old rows)
  claim are_cut(result, :down)

  var joined = List<Band>()
  for at, row in take rows {
    invariant boxes_of(joined) == boxes_of((old rows)[..at])

    var lower = row
    while joined.last() is some(upper) and stay_together(upper, lower, width) {
      invariant boxes_of(joined) + lower.boxes == boxes_of((old rows)[..at + 1])
      invariant are_cut(joined, :down) and is_cut(boxes_of(joined), lower.boxes, :down)

      lower = Band { span: upper.span.joined(lower.span), boxes: upper.boxes + lower.boxes }
      joined.pop()
    }

    joined.push(lower)
  }

  joined
}

// A drawing can't always tell a header from a sidebar, so this is a plain rule, as in README.md.
fn stay_together(upper: Band, lower: Band, width: Span) -> Bool {
  columns = bands_of(upper.boxes + lower.boxes, :across)
  stories_run_on =
    columns.any(column => column.widens() and column.reaches(upper) and column.reaches(lower))
  stories_run_on
    and ((lacks_sidebar(upper, columns) and not stands_alone(upper, lower, width))
      or (lacks_sidebar(lower, columns) and not stands_alone(lower, upper, width)))
}

fn lacks_sidebar(row: Band, columns: [Band]) -> Bool {
  columns.any(column => not column.widens() and not column.reaches(row))
}

// A centred row belongs to the whole width, unless it lines up, as a story between sidebars does.
fn stands_alone(row: Band, other: Band, width: Span) -> Bool {
  ends = bounds_of(row.boxes).across
  is_centred(ends, width) and not lines_up(ends, other)
}

fn is_centred(ends: Span, width: Span) -> Bool {
  (left, right) = (ends.start - width.start, width.end - ends.end)
  min(left, right) >= least_blank and (left - right).abs() <= centring_tolerance
}

fn lines_up(ends: Span, other: Band) -> Bool {
  other.boxes.any(box => (box.area.across.start - ends.start).abs() <= edge_tolerance)
    and other.boxes.any(box => (box.area.across.end - ends.end).abs() <= edge_tolerance)
}

// Each column is stacked alone, so a button that's drawn below a story, and further right, would
// come out beside it. So those two become one column, to be cut into rows instead.
fn join_staggered(take columns: List<Band>) -> List<Band> {
  proved require are_cut(columns, :across)
  claim boxes_of(result) == boxes_of(old columns)
  claim are_cut(result, :across)

  var joined = List<Band>()
  for at, column in take columns {
    invariant boxes_of(joined) == boxes_of((old columns)[..at])

    if edit joined.last() is some(before) and form_one_column(before, column) {
      before.span = before.span.joined(column.span)
      before.boxes.append(column.boxes)
    } else {
      joined.push(column)
    }
  }

  joined
}

fn form_one_column(left: Band, right: Band) -> Bool {
  (left.widens() or right.widens())
    and not bounds_of(left.boxes).down.overlaps(bounds_of(right.boxes).down)
}

// Whether this column has one of the row's boxes.
fn Band.reaches(self, row: Band) -> Bool { @boxes.any(box => box.area.down.overlaps(row.span)) }

fn Band.widens(self) -> Bool { @boxes.any(box => box.sizing.width.stretches) }

// The columns that each of a row's parts stands for. A centred row keeps its blanks.
fn columns_taken(drawn: [Span], nodes: [Node], width: Span, page: [DrawnBox]) -> List<Span> {
  if is_centred(drawn[0].joined(drawn[drawn.size - 1]), width) { return drawn }
  List.filled_by(drawn.size, at => widened(drawn[at], nodes[at].sizing.width, page))
}

// A fixed width can be drawn at any size. So a part stands for all the columns of any box that has
// its fixed width and is drawn across it, and what it leaves empty of those is no blank.
fn widened(drawn: Span, width: Extent, page: [DrawnBox]) -> Span {
  if width.stretches { return drawn }
  var span = drawn
  for box in page {
    if box.sizing.width == width and box.area.across.covers(drawn) {
      span = span.joined(box.area.across)
    }
  }

  span
}

// The weight of the blank before each span, and of the one after the last, or 0 where there's none.
// A blank weighs as much as a box would that was drawn in its place.
fn blank_weights(spans: [Span], region: Span, axis: Axis) -> List<Int> {
  List.filled_by(spans.size + 1, index => {
    start = if index == 0 { region.start } else { spans[index - 1].end }
    end = if index == spans.size { region.end } else { spans[index].start }
    if end - start < least_blank { return 0 }
    if 0 < index < spans.size { end - start - drawn_gap(axis) } else { end - start }
  })
}

// Whether these are the weights around a single part with no blank, which needs no group.
fn is_one_part(blanks: [Int]) -> Bool { blanks == [0, 0] }

fn divide_bands(bands: [Band], region: Rect, axis: Axis, page: [DrawnBox], gap: Pixels) -> Node
    fails Interlocked {
  proved require are_cut(bands, axis)
  claim if succeeds { is_permutation(boxes_in(result), boxes_of(bands)) }
  claim if succeeds { is_in_drawn_order(boxes_in(result)) }
  claim if succeeds { is_spaced(result, gap) }

  var nodes = List<Node>()
  for index, band in bands {
    invariant is_permutation(boxes_in_all(nodes), boxes_of(bands[..index]))
    invariant is_in_drawn_order(boxes_in_all(nodes))

    nodes.push(divide_region(band.boxes, region.with_span(axis, band.span), page, gap))
  }

  drawn = bands.map(band => band.span)
  blanks = match axis {
    :down => blank_weights(drawn, region.down, axis)
    :across => blank_weights(columns_taken(drawn, nodes, region.across, page), region.across, axis)
  }

  // A box that isn't drawn across its column may still have no blank beside it.
  if nodes is [only] and is_one_part(blanks) { return only }
  group(nodes, drawn, blanks, axis, gap)
}

spec fn boxes_in_all(nodes: [Node]) -> [DrawnBox] { nodes.flat_map(node => boxes_in(node)) }

fn group(take nodes: List<Node>, drawn: [Span], blanks: [Int], axis: Axis, gap: Pixels) -> Node {
  proved require nodes.all(node => is_spaced(node, gap))
  claim boxes_in(result) == boxes_in_all(old nodes)
  claim is_spaced(result, gap)

  var parts = List<Part>()
  for index, node in take nodes {
    invariant parts.flat_map(part => boxes_in_part(part)) == boxes_in_all((old nodes)[..index])
    invariant tree.has_gaps(parts, gap)
      and parts.any(part => part.content is :node(_)) == (index > 0)
    invariant every part in parts {
      if part.content is :node(inner) { is_spaced(inner, gap) }
    }

    if blanks[index] > 0 { parts.push(blank(:drawn, blanks[index])) }
    if index > 0 {
      parts.push(Part { track: Track { least: gap }, content: :gap })
    }

    extent = node.sizing.extent(axis)
    weight = if extent.stretches { drawn[index].length() + drawn_gap(axis) } else { 0 }
    track = Track { least: extent.least, weight, allowance: gap, most: node.sizing.most(axis) }
    parts.push(Part { track, content: :node(node) })
  }

  // Something has to take the spare pixels.
  last = blanks[drawn.size]
  if parts.all(part => part.track.weight == 0) {
    parts.push(if last > 0 { blank(:trailing, last) } else { blank(:filler, 1) })
  } else if last > 0 {
    parts.push(blank(:drawn, last))
  } else if axis is :across and tree.row_maximum(parts) is not none {
    insert_rest(edit parts, parts.size, :rest)
  } else if axis is :across and twins.blank_for(parts) is some((at, kind)) {
    insert_rest(edit parts, at, kind)
  }

  Node.of_parts(axis, parts)
}

fn blank(kind: Blank, weight: Size) -> Part {
  Part { track: Track { least: 0, weight }, content: :blank(kind) }
}

// Adds a blank with no share, which takes the pixels that no other part can.
fn insert_rest(edit parts: List<Part>, at: Int, kind: Blank) {
  proved require kind is :rest | :overflow
  proved require at == parts.size or (0 < at < parts.size and parts[at - 1].content is :node(_))
  claim parts.flat_map(part => boxes_in_part(part))
    == (old parts).flat_map(part => boxes_in_part(part))
  claim every gap: Pixels {
    if tree.are_all_spaced(old parts, gap) { tree.are_all_spaced(parts, gap) }
  }

  parts.insert(at, Part { track: Track { least: 0, takes_rest: true }, content: :blank(kind) })
}

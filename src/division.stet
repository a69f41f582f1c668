// Divides a drawing into nested rows and columns, by straight cuts that cross no box. It finds
// the cuts, drops those between bands that stay together, divides each band in turn, and then makes
// a group of the results and the blanks around them.
import ./blanks
import ./cuts { Band, are_cut, bands_of, boxes_of }
import ./drawing { DrawnBox, bounds_of }
import ./geometry { Axis, Rect, Span }
import ./groups { boxes_in_all }
import ./joins
import ./tree { Node, boxes_in, is_spaced }
import ./words { Pixels }

// Boxes that no straight cut can separate, as in a pinwheel.
pub data Interlocked { names: List<Text> }

pub fn divide(boxes: [DrawnBox], gap: Pixels) -> Node {
  require not boxes.is_empty()
  claim if succeeds { is_permutation(boxes_in(result), boxes) }
  claim if succeeds { is_in_drawn_order(boxes_in(result)) }
  claim if succeeds { is_spaced(result, gap) }

  divide_region(boxes, bounds_of(boxes), boxes, gap)
}

// Each box is drawn left of, or else above, each box that comes after it.
pub spec fn is_in_drawn_order(boxes: [DrawnBox]) -> Bool {
  every j in 0..boxes.size {
    every i in 0..j { boxes[i].area.is_ahead_of(boxes[j].area) }
  }
}

// `boxes` are those in the region, and `all_boxes` those in the whole drawing.
fn divide_region(boxes: [DrawnBox], region: Rect, all_boxes: [DrawnBox], gap: Pixels) -> Node
    fails Interlocked {
  claim if succeeds { is_permutation(boxes_in(result), boxes) }
  claim if succeeds { is_in_drawn_order(boxes_in(result)) }
  claim if succeeds { is_spaced(result, gap) }

  // A grid can be cut either way, and is taken as a column of rows.
  for axis in [Axis.down, Axis.across] {
    bands = match axis {
      :down => joins.beside_sidebars(bands_of(boxes, :down), region.across)
      :across => joins.staggered(bands_of(boxes, :across))
    }

    if has_cut(bands, region.span(axis)) {
      return divide_bands(bands, region, axis, all_boxes, gap)
    }
  }

  [box] = boxes else fail Interlocked { names: boxes.map(each => each.name) }
  Node.of_box(box)
}

// A cut runs between two bands, or between a band and empty space that has room for a blank. This
// only chooses the axis. Whether that space is a blank can't be known until the band is divided.
fn has_cut(bands: [Band], region: Span) -> Bool {
  [only] = bands else return true
  blanks.fits_in(only.span.start - region.start) or blanks.fits_in(region.end - only.span.end)
}

fn divide_bands(bands: [Band], region: Rect, axis: Axis, all_boxes: [DrawnBox], gap: Pixels) -> Node
    fails Interlocked {
  proved require are_cut(bands, axis)
  claim if succeeds { is_permutation(boxes_in(result), boxes_of(bands)) }
  claim if succeeds { is_in_drawn_order(boxes_in(result)) }
  claim if succeeds { is_spaced(result, gap) }

  var nodes = List<Node>()
  for index, band in bands {
    invariant is_permutation(boxes_in_all(nodes), boxes_of(bands[..index]))
    invariant is_in_drawn_order(boxes_in_all(nodes))

    nodes.push(divide_region(band.boxes, region.with_span(axis, band.span), all_boxes, gap))
  }

  drawn = bands.map(band => band.span)
  weights = match axis {
    :down => blanks.in_column(drawn, region.down)
    :across => blanks.in_row(drawn, nodes, region.across, all_boxes)
  }

  // A part that turns out to have no blank beside it needs no group.
  if nodes is [only] and weights == [0, 0] { return only }
  groups.build(nodes, drawn, weights, axis, gap)
}

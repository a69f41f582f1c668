// Settles each box's and each group's width on one screen, and so how tall it has to be.
import ./geometry { Axis }
import ./tracks { Length }
import ./tree { Node, Part }
import ./twins

// The width that something is given, and the least height that it needs with that. A group has a
// Measure for each of its parts.
pub data Measure { width: Size, height: Length, parts: List<Measure> = [] }

pub fn of_node(node: Node, width: Size) -> Measure {
  proved require width >= node.sizing.width.least
  claim result.width == width and is_of(result, node)
  claim if node.sizing.height.rule is :pixels(pixels) { result.height == pixels }

  match node.body {
    :box(box) => Measure { width, height: box.sizing.height_for(box.sizing.width_in(width)) }
    :group(:across, parts) => of_row(parts, width)
    :group(:down, parts) => of_column(parts, width)
  }
}

fn of_row(parts: [Part], width: Size) -> Measure {
  proved require parts.all(part => part.asks_for_its_size(:across))
  claim result.width == width and is_of_row(result, parts)
  claim result.height == 0 or result.parts.any(inner => inner.height == result.height)
  claim every at, part in parts {
    if not part.has_shape() { result.parts[at].height == part.least(:down) }
  }

  widths = twins.equalize(parts, tracks.share(parts.map(part => part.track), width))
  var measures = List<Measure>(), height: Length = 0
  for at, part in parts {
    invariant measures.map(done => done.width) == widths[..at]

    measure = if part.content is :node(node) {
      of_node(node, widths[at])
    } else {
      Measure { width: widths[at], height: 0 }
    }

    height = max(height, measure.height)
    measures.push(measure)
  }

  Measure { width, height, parts: measures }
}

fn of_column(parts: [Part], width: Size) -> Measure {
  proved require every part in parts {
    part.asks_for_its_size(:down) and part.least(:across) <= width
  }

  claim result.width == width and is_of_column(result, parts)
  claim if not parts.any(part => part.has_shape()) {
    result.height == parts.sum(part => part.track.least)
  }

  var measures = List<Measure>()
  for at, part in parts {
    invariant if not parts.any(each => each.has_shape()) {
      measures.sum(done => done.height) == parts[..at].sum(done => done.track.least)
    }

    measures.push(
      if part.content is :node(node) {
        of_node(node, width)
      } else {
        Measure { width, height: part.track.least }
      }
    )
  }

  Measure { width, height: measures.sum(measure => measure.height), parts: measures }
}

// Whether the width is shared out as the node asks, and the height is enough for all that's in it.
pub spec fn is_of(measure: Measure, node: Node) -> Bool {
  measure.width >= node.sizing.width.least and match node.body {
    :box(box) => box.sizing.is_tall_enough(box.sizing.width_in(measure.width), measure.height)
    :group(axis, parts) => is_of_group(measure, axis, parts)
  }
}

pub spec fn is_of_group(measure: Measure, axis: Axis, parts: [Part]) -> Bool {
  if axis is :across { is_of_row(measure, parts) } else { is_of_column(measure, parts) }
}

spec fn is_of_row(row: Measure, parts: [Part]) -> Bool {
  row.parts.size == parts.size
    and row.parts.sum(inner => inner.width) == row.width
    and twins.are_equal(parts, row.parts.map(inner => Int(inner.width)))
    and every at, part in parts {
      part.track.accepts(row.parts[at].width)
        and row.parts[at].height <= row.height
        and if part.content is :node(node) { is_of(row.parts[at], node) }
    }
}

spec fn is_of_column(column: Measure, parts: [Part]) -> Bool {
  column.parts.size == parts.size
    and every at, part in parts { is_in_column(column.parts[at], part, column.width) }
}

spec fn is_in_column(measure: Measure, part: Part, width: Int) -> Bool {
  measure.width == width
    and if part.content is :node(node) {
      is_of(measure, node)
    } else {
      measure.height == part.track.least
    }
}

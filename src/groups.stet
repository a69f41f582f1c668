// Builds the parts of a row or a column: its nodes, the gaps between them, and its blanks.
import ./blanks { drawn_gap }
import ./drawing { DrawnBox }
import ./geometry { Axis, Span }
import ./tracks { Track }
import ./tree { Blank, Node, Part, boxes_in, boxes_in_part, is_spaced }
import ./twins
import ./words { Pixels }

pub spec fn boxes_in_all(nodes: [Node]) -> [DrawnBox] { nodes.flat_map(node => boxes_in(node)) }

// `drawn` has each node's span in the drawing. `blank_weights` has the weight of the blank before
// each node, and of the one after the last, or 0 where there's none.
pub fn build(
  take nodes: List<Node>,
  drawn: [Span],
  blank_weights: [Int],
  axis: Axis,
  gap: Pixels,
) -> Node {
  proved require nodes.all(node => is_spaced(node, gap))
  claim boxes_in(result) == boxes_in_all(old nodes)
  claim is_spaced(result, gap)

  var parts = List<Part>()
  for index, node in take nodes {
    invariant parts.flat_map(part => boxes_in_part(part)) == boxes_in_all((old nodes)[..index])
    invariant tree.has_gaps(parts, gap)
      and parts.any(part => part.content is :node(_)) == (index > 0)
    invariant every part in parts {
      if part.content is :node(inner) { is_spaced(inner, gap) }
    }

    if blank_weights[index] > 0 { parts.push(blank(:drawn, blank_weights[index])) }
    if index > 0 {
      parts.push(Part { track: Track { least: gap }, content: :gap })
    }

    sizing = node.sizing
    weight = if sizing.stretches(axis) { drawn[index].length() + drawn_gap(axis) } else { 0 }
    track = Track { least: node.least(axis), weight, allowance: gap, most: sizing.most(axis) }
    parts.push(Part { track, content: :node(node) })
  }

  // Something has to take the spare pixels.
  last = blank_weights[drawn.size]
  if parts.all(part => part.track.weight == 0) {
    parts.push(if last > 0 { blank(:trailing, last) } else { blank(:filler, 1) })
  } else if last > 0 {
    parts.push(blank(:drawn, last))
  } else if axis is :across and tree.row_maximum(parts) is not none {
    insert_rest(edit parts, parts.size, :rest)
  } else if axis is :across and twins.blank_for(parts) is some((at, kind)) {
    insert_rest(edit parts, at, kind)
  }

  Node.of_parts(axis, parts)
}

fn blank(kind: Blank, weight: Size) -> Part {
  Part { track: Track { least: 0, weight }, content: :blank(kind) }
}

// Adds a blank with no share, which takes the pixels that no other part can.
fn insert_rest(edit parts: List<Part>, at: Int, kind: Blank) {
  proved require kind is :rest | :overflow
  proved require at == parts.size or (0 < at < parts.size and parts[at - 1].content is :node(_))
  claim parts.flat_map(part => boxes_in_part(part))
    == (old parts).flat_map(part => boxes_in_part(part))
  claim every gap: Pixels {
    if tree.are_all_spaced(old parts, gap) { tree.are_all_spaced(parts, gap) }
  }

  parts.insert(at, Part { track: Track { least: 0, takes_rest: true }, content: :blank(kind) })
}

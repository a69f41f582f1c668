// How tall a box or a group has to be, once its width is settled.
import ./tracks { Length, Track }
import ./tree { Node, Part }

// The least height of a node that's given `width` pixels.
pub fn least(node: Node, width: Size) -> Length {
  claim if not node.has_aspect { result == node.sizing.height.least }

  if not node.has_aspect { return node.sizing.height.least }
  match node.shape {
    :box(box) => box.sizing.height_for(box.sizing.width_in(width))
    :group(:across, parts) => of_row(parts, width)
    :group(:down, parts) => column_tracks(parts, width).sum(track => track.least)
  }
}

fn of_row(parts: [Part], width: Size) -> Length {
  widths = tracks.share(parts.map(part => part.track), width)
  var tallest: Length = 0
  for at, part in parts {
    if part.content is :node(node) { tallest = max(tallest, least(node, widths[at])) }
  }

  tallest
}

// A column's tracks, as if each shape's height had been written as a number.
pub fn column_tracks(parts: [Part], width: Size) -> List<Track> {
  parts.map(part => {
    :node(node) = part.content else return part.track
    Track { ..part.track, least: least(node, width) }
  })
}

// A layout as nested rows and columns, which holds for any screen width.
import ./dimensions { Height, Sizing, Width }
import ./drawing { DrawnBox }
import ./geometry { Axis }
import ./tracks { Track }

// A group is a row if it runs across, and a column if it runs down.
pub type Body = box(DrawnBox) | group(axis: Axis, parts: List<Part>)

pub data Part { track: Track, content: Content }

// A gap separates two nodes and never changes. A blank is empty space that depends on the screen.
pub type Content = node(Node) | gap | blank(Blank)

// The kinds of blank, and whether each is in the text description, in the JSON description, and in
// a screen's rows when it has no pixels. A screen lists every blank that has some.
pub table Blank | is_in_text: Bool | is_in_json: Bool | is_listed_when_empty: Bool {
  // It was drawn, and has a share like a box.
  drawn         | true             | true             | true
  // It was drawn at the end of a group in which nothing else stretches. In the text, it goes
  // without saying that the spare pixels are left there.
  trailing      | false            | true             | true
  // It's added at the end of a group in which nothing stretches, with a share of 1.
  filler        | false            | true             | true
  // It's added at the end of a row with a maximum, or after twins that are all that stretches in
  // their row. It has no share, and takes the pixels that no other part can.
  rest          | false            | true             | true
  // It's added after twins whose row has other stretching parts, all with maximums. It has no
  // share, and takes the pixels that the twins free once those parts are full.
  overflow      | false            | false            | false
}

pub type Node { pub readonly sizing: Sizing, pub readonly body: Body }
  claim match @body {
    :box(box) => @sizing == box.sizing
    :group(_, parts) => if parts.any(part => part.has_shape()) {
      @sizing.height.rule is :auto
    } else {
      @sizing.height.rule is :pixels(_)
    }
  }

  // A node's least size is enough for everything in it.
  claim if @body is :group(axis, parts) {
    parts.all(part => part.least(axis) <= part.track.least)
      and (if @sizing.least(axis) is some(least) { least == parts.sum(part => part.track.least) })
      and if @sizing.least(axis.other()) is some(least) {
        every part in parts { part.least(axis.other()) <= least }
      }
  }

  // It's no more than that, so a screen is never refused for pixels that nothing needs.
  claim if @body is :group(axis, parts) {
    parts.all(part => part.asks_for_its_size(axis))
      and if @sizing.least(axis.other()) is some(least) {
        least == 0 or parts.any(part => part.least(axis.other()) == least)
      }
  }

pub fn Node.of_box(take box: DrawnBox) -> Node { Node { sizing: box.sizing, body: :box(box) } }

pub fn Node.of_parts(axis: Axis, take parts: List<Part>) -> Node {
  require every part in parts { part.least(axis) <= part.track.least }
  proved require parts.all(part => part.asks_for_its_size(axis))

  length: Size = parts.sum(part => part.track.least)
  width = Width {
    least: if axis is :across { length } else { thickness(parts, :across) },
    stretches: parts.any(part => part.stretches(:across)),
  }

  height = Height {
    rule: if parts.any(part => part.has_shape()) {
      :auto
    } else {
      :pixels(if axis is :down { length } else { thickness(parts, :down) })
    },
    stretches: parts.any(part => part.stretches(:down)),
  }

  max_width = if not width.stretches {
    none
  } else if axis is :across {
    row_maximum(parts)
  } else {
    column_maximum(parts)
  }

  Node { sizing: Sizing { width, height, max_width }, body: :group(axis, parts) }
}

// A row's height, or a column's width.
fn thickness(parts: [Part], axis: Axis) -> Size {
  claim every part in parts { part.least(axis) <= result }
  claim result == 0 or parts.any(part => part.least(axis) == result)

  var least: Size = 0
  for part in parts { least = max(least, part.least(axis)) }
  least
}

// A drawn blank stretches without end, so a row that has one has no maximum.
pub fn row_maximum(parts: [Part]) -> Size? { tracks.capacity(parts.map(part => part.track)) }

fn column_maximum(parts: [Part]) -> Size? {
  var most: Size = 0
  for part in parts {
    if part.content is :node(node) { most = max(most, try node.sizing.widest()) }
  }

  most
}

// The room that it asks for before there's a screen. A height with a shape in it asks for none, and
// gets its room once it has been measured.
pub fn Node.least(self, axis: Axis) -> Size { @sizing.least(axis) else 0 }

// The room that the boxes in this part ask for.
pub fn Part.least(self, axis: Axis) -> Size {
  if @content is :node(node) { node.least(axis) } else { 0 }
}

// A node's track asks for just what the node needs, and a blank's for nothing.
pub spec fn Part.asks_for_its_size(self, axis: Axis) -> Bool {
  match @content {
    :node(node) => @track.least == node.least(axis)
      and (node.sizing.stretches(axis) or @track.weight == 0)
      and @track.most == node.sizing.most(axis)
      and not @track.takes_rest
    :blank(_) => @track.least == 0
    :gap => not @track.takes_rest
  }
}

// Only boxes make a group stretch. Blanks just take up what's left in it.
fn Part.stretches(self, axis: Axis) -> Bool {
  @content is :node(node) and node.sizing.stretches(axis)
}

pub fn Part.has_shape(self) -> Bool { @content is :node(node) and node.sizing.has_shape() }

pub fn Node.kind(self) -> Str {
  match @body {
    :box(_) => "box"
    :group(:across, _) => "row"
    :group(:down, _) => "column"
  }
}

// The boxes, taking each row from the left and each column from the top.
pub fn Node.boxes(self) -> List<DrawnBox> {
  claim result == boxes_in(self)

  match @body {
    :box(box) => [box]
    :group(_, parts) => parts.flat_map(part => {
      if part.content is :node(node) { node.boxes() } else { List<DrawnBox>() }
    })
  }
}

pub spec fn boxes_in(node: Node) -> [DrawnBox] {
  match node.body {
    :box(box) => [box]
    :group(_, parts) => parts.flat_map(part => boxes_in_part(part))
  }
}

pub spec fn boxes_in_part(part: Part) -> [DrawnBox] {
  if part.content is :node(node) { boxes_in(node) } else { [] }
}

// Whether each row and column has one gap of these pixels between each two nodes, and no others.
pub spec fn is_spaced(node: Node, gap: Int) -> Bool {
  match node.body {
    :box(_) => true
    :group(_, parts) => are_all_spaced(parts, gap)
  }
}

pub spec fn are_all_spaced(parts: [Part], gap: Int) -> Bool {
  has_gaps(parts, gap) and every part in parts {
    if part.content is :node(inner) { is_spaced(inner, gap) }
  }
}

// A gap comes just before each node but the first.
pub spec fn has_gaps(parts: [Part], gap: Int) -> Bool {
  every at, part in parts {
    (part.content is :gap)
        == (parts[..at].any(before => before.content is :node(_))
          and parts.get(at + 1) is some(next)
          and next.content is :node(_))
      and (part.content is not :gap or (part.track.least == gap and part.track.weight == 0))
      and if part.content is :node(_) and at > 0 { parts[at - 1].content is not :node(_) }
  }
}

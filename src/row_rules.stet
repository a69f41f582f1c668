// What a placement's rows have to say about its boxes. Only claims use this.
import ./placement { Piece, PlacedBox, PlacedRow, Placement, Role }
import ./tree { Node, Part }
import ./twins

// Where a piece begins, if the row's pieces are laid end to end.
pub spec fn edge(row: PlacedRow, at: Int) -> Int {
  row.area.across.start + row.pieces.first_items(max(at, 0)).sum(piece => piece.width)
}

// Whether each box that the row lists is in the row, with the two edges that its piece has.
pub spec fn agrees_with(row: PlacedRow, boxes: [PlacedBox]) -> Bool {
  every at in 0..row.pieces.size { piece_agrees(row, at, boxes) }
}

pub spec fn piece_agrees(row: PlacedRow, at: Int, boxes: [PlacedBox]) -> Bool {
  if row.pieces.get(at) is some(piece) and piece.role is :box(name) {
    any box in boxes {
      box.drawn.name == name
        and row.area.covers(box.area)
        and box.area.across.start == edge(row, at)
        and box.area.across.end == edge(row, at + 1)
    }
  }
}

pub spec fn has_gaps_of(row: PlacedRow, gap: Int) -> Bool {
  every piece in row.pieces { piece.role is not :gap or piece.width == gap }
}

// Whether the node is laid out in just the pixels from `left` to `right`. A column gives them all
// to each of its parts. A row is listed with them, and gives each part those of its piece.
pub spec fn fills(node: Node, left: Int, right: Int, placed: Placement) -> Bool {
  match node.body {
    :box(drawn) => any box in placed.boxes {
      box.drawn == drawn
        and box.area.across.start == left
        and if drawn.sizing.width.stretches {
          box.area.across.end == min(right, left + (drawn.sizing.max_width else (right - left)))
        }
    }
    :group(:down, parts) => column_fills(parts, left, right, placed)
    :group(:across, parts) => any row in placed.rows {
      row.area.across.start == left
        and row.area.across.end == right
        and lists(row.pieces, parts)
        and row_fills(parts, row, placed)
    }
  }
}

pub spec fn column_fills(parts: [Part], left: Int, right: Int, placed: Placement) -> Bool {
  every part in parts {
    if part.content is :node(node) { fills(node, left, right, placed) }
  }
}

pub spec fn row_fills(parts: [Part], row: PlacedRow, placed: Placement) -> Bool {
  every at, part in parts {
    if part.content is :node(node) { fills(node, edge(row, at), edge(row, at + 1), placed) }
  }
}

pub spec fn lists(pieces: [Piece], parts: [Part]) -> Bool {
  pieces.size == parts.size
    and twins.are_equal(parts, pieces.map(piece => piece.width))
    and every at, part in parts {
      names(pieces[at].role, part) and part.track.accepts(pieces[at].width)
    }
}

pub spec fn names(role: Role, part: Part) -> Bool {
  match part.content {
    :node(node) => match node.body {
      :box(box) => role is :box(name) and name == box.name
      :group(_, _) => role is :group
    }
    :gap => role is :gap
    :blank(kind) => role == :blank(kind)
  }
}

pub spec fn row_count(node: Node) -> Int {
  match node.body {
    :box(_) => 0
    :group(axis, parts) => Int(axis is :across) + parts.sum(part => rows_in_part(part))
  }
}

pub spec fn rows_in_part(part: Part) -> Int {
  if part.content is :node(node) { row_count(node) } else { 0 }
}

pub spec fn includes(whole: Placement, placed: Placement) -> Bool {
  placed.boxes.all(box => whole.boxes.has(box)) and placed.rows.all(row => whole.rows.has(row))
}

// Placing more boxes and rows undoes nothing.
pub proof fn still_fills(node: Node, left: Int, right: Int, placed: Placement, whole: Placement) {
  about fills(node, left, right, placed), includes(whole, placed)
  claim if includes(whole, placed) and fills(node, left, right, placed) {
    fills(node, left, right, whole)
  }

  if not includes(whole, placed) { return }
  :group(_, parts) = node.body else return
  prove every part in parts {
    if part.content is :node(inner) and fills(inner, left, right, placed) {
      fills(inner, left, right, whole)
    }
  } by {
    if part.content is :node(inner) { still_fills(inner, left, right, placed, whole) }
  }

  prove every row in placed.rows {
    every at, part in parts {
      if part.content is :node(inner) and fills(inner, edge(row, at), edge(row, at + 1), placed) {
        fills(inner, edge(row, at), edge(row, at + 1), whole)
      }
    }
  } by {
    if part.content is :node(inner) {
      still_fills(inner, edge(row, at), edge(row, at + 1), placed, whole)
    }
  }
}

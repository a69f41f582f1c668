// Turns rows and columns into pixel rectangles.
import ./dimensions { Shape }
import ./drawing { DrawnBox }
import ./geometry { Axis, Rect, Span }
import ./measure { Measure }
import ./row_rules { edge, fills, row_count }
import ./tracks { Track }
import ./tree { Blank, Node, Part, boxes_in, boxes_in_part, is_spaced }
import ./words { Pixels }

pub data PlacedBox { drawn: DrawnBox, area: Rect }

pub type Role = box(Text) | group | gap | blank(Blank)

pub fn Role.kind(self) -> Str {
  match self {
    :box(_) => "box"
    :group => "group"
    :gap => "gap"
    :blank(_) => "blank"
  }
}

pub data Piece { role: Role, width: Int }

fn Piece.is_listed(self) -> Bool {
  :blank(kind) = @role else return true
  kind.is_listed_when_empty or @width != 0
}

pub data PlacedRow { area: Rect, pieces: List<Piece> }

// The pieces that a report lists.
pub fn PlacedRow.listed(self) -> List<Piece> { @pieces.filter(piece => piece.is_listed()) }

pub data Placement { boxes: List<PlacedBox> = [], rows: List<PlacedRow> = [] }

pub fn least_width(root: Node, margin: Pixels) -> Int { root.sizing.width.least + 2 * margin }

// A page scrolls, so it's only as tall as it has to be.
pub data PlacedPage { height: Int, placement: Placement }

// The page is `width` pixels wide, and starts `left` pixels into the screen. Returns none if that's
// too narrow.
pub fn place_page(root: Node, margin: Pixels, width: Pixels, left: Pixels = 0) -> PlacedPage? {
  claim (result is none) == (width < least_width(root, margin))
  claim if result is some(PlacedPage { height, placement }) {
    is_sound(placement)
      and (if root.sizing.height.rule is :pixels(pixels) { height == pixels + 2 * margin })
      and placement.boxes.map(box => box.drawn) == boxes_in(root)
      and every box in placement.boxes {
        left + margin <= box.area.across.start
          and box.area.across.end <= left + width - margin
          and margin <= box.area.down.start
          and box.area.down.end <= height - margin
      }
  }

  claim if result is some(page) {
    every gap: Pixels {
      if is_spaced(root, gap) { keeps_gap(page.placement, gap) }
    }
  }

  // Each row and column gets all the pixels that it has room for, and each row is listed once.
  claim if result is some(page) {
    fills(root, left + margin, left + width - margin, page.placement)
      and page.placement.rows.size == row_count(root)
  }

  if width < least_width(root, margin) { return none }

  measured = measure.of_node(root, width - 2 * margin)
  placement = place(root, measured, Rect {
    across: Span { start: left + margin, end: left + width - margin },
    down: Span { start: margin, end: margin + measured.height },
  })

  PlacedPage { height: measured.height + 2 * margin, placement }
}

pub spec fn is_sound(placement: Placement) -> Bool {
  are_apart(placement.boxes)
    and placement.boxes.all(box => has_its_size(box))
    and placement.rows.all(row => adds_up(row))
    and placement.rows.all(row => row_rules.agrees_with(row, placement.boxes))
}

spec fn are_apart(boxes: [PlacedBox]) -> Bool {
  every i in 0..boxes.size {
    every j in 0..i { not boxes[i].area.overlaps(boxes[j].area) }
  }
}

pub spec fn keeps_gap(placement: Placement, gap: Int) -> Bool {
  are_spaced(placement.boxes, gap) and placement.rows.all(row => row_rules.has_gaps_of(row, gap))
}

// Each box is a gap or more to the left of, or else above, each box that comes after it.
spec fn are_spaced(boxes: [PlacedBox], gap: Int) -> Bool {
  every j in 0..boxes.size {
    every i in 0..j {
      (a, b) = (boxes[i].area, boxes[j].area)
      a.across.end + gap <= b.across.start or a.down.end + gap <= b.down.start
    }
  }
}

spec fn has_its_size(box: PlacedBox) -> Bool {
  (sizing, width) = (box.drawn.sizing, box.area.across.end - box.area.across.start)
  suits(box.area.across, sizing.width.least, sizing.width.stretches)
    and (if sizing.max_width is some(most) { width <= most })
    and match sizing.height.rule {
      :pixels(pixels) => suits(box.area.down, pixels, sizing.height.stretches)
      :shape(shape) => has_its_shape(box, shape)
      :auto => false
    }
}

// Without its added pixels, the box is the shortest that isn't flatter than its shape's terms. It
// can be taller if it stretches.
spec fn has_its_shape(box: PlacedBox, shape: Shape) -> Bool {
  (area, height) = (box.area, box.drawn.sizing.height)
  width = area.across.end - area.across.start
  picture = area.down.end - area.down.start - shape.plus
  picture * shape.across >= width * shape.down
    and (height.stretches or (picture - 1) * shape.across < width * shape.down)
}

spec fn suits(span: Span, least: Size, stretches: Bool) -> Bool {
  length = span.end - span.start
  if stretches { length >= least } else { length == least }
}

spec fn adds_up(row: PlacedRow) -> Bool {
  row.pieces.sum(piece => piece.width) == row.area.across.end - row.area.across.start
    and row.pieces.all(piece => piece.width >= 0)
}

spec fn has_room(area: Rect, measured: Measure) -> Bool {
  area.across.end - area.across.start == measured.width
    and area.down.end - area.down.start >= measured.height
}

fn place(node: Node, measured: Measure, area: Rect) -> Placement {
  proved require measure.is_of(measured, node) and has_room(area, measured)
  claim is_sound(result)
  claim every box in result.boxes { area.covers(box.area) }
  claim result.boxes.map(box => box.drawn) == boxes_in(node)
  claim every gap: Pixels {
    if is_spaced(node, gap) { keeps_gap(result, gap) }
  }

  claim result.rows.size == row_count(node)
  claim fills(node, area.across.start, area.across.end, result)

  match node.body {
    :box(drawn) => Placement { boxes: [place_box(drawn, area)] }
    :group(axis, parts) => place_group(axis, parts, measured, area)
  }
}

// A box that's smaller than its place sits at the top left.
fn place_box(drawn: DrawnBox, area: Rect) -> PlacedBox {
  sizing = drawn.sizing
  width = sizing.width_in(area.across.length())
  height = if sizing.height.stretches { area.down.length() } else { sizing.height_for(width) }
  across = Span { ..area.across, end: area.across.start + width }
  down = Span { ..area.down, end: area.down.start + height }
  PlacedBox { drawn, area: Rect { across, down } }
}

fn place_group(axis: Axis, parts: [Part], measured: Measure, area: Rect) -> Placement {
  proved require measure.is_of_group(measured, axis, parts) and has_room(area, measured)
  proved require parts.all(part => part.asks_for_its_size(axis))
  claim is_sound(result)
  claim every box in result.boxes { area.covers(box.area) }
  claim result.boxes.map(box => box.drawn) == parts.flat_map(part => boxes_in_part(part))
  claim every gap: Pixels {
    if tree.are_all_spaced(parts, gap) { keeps_gap(result, gap) }
  }

  claim result.rows.size == Int(axis is :across) + parts.sum(part => row_rules.rows_in_part(part))
  claim match axis {
    :down => row_rules.column_fills(parts, area.across.start, area.across.end, result)
    :across => result.rows.first() is some(row)
      and row.area == area
      and row_rules.lists(row.pieces, parts)
      and row_rules.row_fills(parts, row, result)
  }

  room = area.span(axis)
  sizes = sizes_of(axis, parts, measured, area)
  prove every size in sizes { size >= 0 }
  var placement = Placement {}, start = room.start
  if axis is :across {
    placement.rows.push(PlacedRow { area, pieces: pieces(parts, sizes) })
  }

  spec own_rows = placement.rows  // A column has none.
  prove every row in own_rows { row_rules.lists(row.pieces, parts) }
  prove every row in own_rows {
    every at in 0..=parts.size { edge(row, at) == room.start + sizes[..at].sum() }
  }

  for at, part in parts {
    invariant start == room.start + sizes[..at].sum()

    // The boxes so far are apart and end before `start`, where the next part's boxes begin.
    invariant are_apart(placement.boxes)
    invariant every box in placement.boxes {
      has_its_size(box) and area.covers(box.area) and box.area.span(axis).end <= start
    }

    // A gap keeps the next part that far from all the boxes so far.
    invariant if not parts[..at].any(done => done.content is :node(_)) {
      placement.boxes.is_empty()
    }

    invariant every gap: Pixels {
      if tree.are_all_spaced(parts, gap) {
        keeps_gap(placement, gap)
          and if at > 0 and parts[at - 1].content is :gap {
            every box in placement.boxes { box.area.span(axis).end + gap <= start }
          }
      }
    }

    // The group's own row agrees with the parts that are done, and the rows inside those are whole.
    invariant placement.rows.all(row => adds_up(row))
    invariant placement.rows.size
      == own_rows.size + parts[..at].sum(done => row_rules.rows_in_part(done))
    invariant every i in own_rows.size..placement.rows.size {
      row_rules.agrees_with(placement.rows[i], placement.boxes)
    }

    invariant every row in own_rows {
      every i in 0..at { row_rules.piece_agrees(row, i, placement.boxes) }
    }

    invariant match axis {
      :down => row_rules.column_fills(parts[..at], area.across.start, area.across.end, placement)
      :across => row_rules.row_fills(parts[..at], own_rows[0], placement)
    }

    span = Span { start, end: start + sizes[at] }
    if part.content is :node(node) {
      placement.append(place(node, measured.parts[at], area.with_span(axis, span)))
    }

    start = span.end
  }

  placement
}

// Each part's length. A row's widths are settled already. A column shares its height as if each
// shape's had been written as a number.
fn sizes_of(axis: Axis, parts: [Part], measured: Measure, area: Rect) -> List<Int> {
  proved require measure.is_of_group(measured, axis, parts) and has_room(area, measured)
  claim result.size == parts.size and result.sum() == area.span(axis).end - area.span(axis).start
  claim every at, part in parts {
    match axis {
      :across => result[at] == measured.parts[at].width and part.track.accepts(result[at])
      :down => result[at] >= measured.parts[at].height
        and (part.content is :node(_) or result[at] >= part.track.least)
    }
  }

  if axis is :across { return measured.parts.map(inner => Int(inner.width)) }
  asked =
    List.filled_by(parts.size, at => Track { ..parts[at].track, least: measured.parts[at].height })
  tracks.share(asked, area.down.length())
}

fn Placement.append(edit self, take other: Placement) {
  claim @boxes == old @boxes + old other.boxes and @rows == old @rows + old other.rows
  claim row_rules.includes(self, old self) and row_rules.includes(self, old other)

  Placement { boxes, rows } = take other
  @boxes.append(boxes)
  @rows.append(rows)
}

fn pieces(parts: [Part], widths: [Int]) -> List<Piece> {
  require parts.size == widths.size
  claim result.map(piece => piece.width) == widths
  claim every at, part in parts { row_rules.names(result[at].role, part) }

  List.filled_by(parts.size, at => Piece { role: role(parts[at]), width: widths[at] })
}

fn role(part: Part) -> Role {
  match part.content {
    :node(node) => if node.body is :box(box) { :box(box.name) } else { :group }
    :gap => :gap
    :blank(kind) => :blank(kind)
  }
}

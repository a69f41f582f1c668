// Finds the outlines of boxes in the lines of a drawing.
import unicode
import ./geometry { Axis, Rect, Span }
import ./mistake { Mistake }
import ./words

// A row of a drawing, with its line number in the file. A drawing closes up over some of the file's
// lines, so the number is only for messages, and can't be worked out from the row.
pub data Line { number: Int, text: Str }

pub data Outline {
  area: Rect,  // in the drawing's columns and rows, counted from 1
  stretches_across: Bool,
  stretches_down: Bool,
  inside: List<Text>,  // a text for each row between the top and the bottom
}

// Returns the outlines by their top left corners, line by line.
pub fn trace(lines: [Line]) -> List<Outline> {
  var sheet = Sheet { lines, cells: lines.map(line => cells_of(line)) }

  // Each box is erased once it's traced, so whatever comes next has to be another's corner.
  var outlines = List<Outline>()
  for row in 1..=lines.size {
    for column in 1..=sheet.cells[row - 1].size {
      corner = Point { row, column }
      if sheet.at(corner) != " " { outlines.push(sheet.take_box(corner)) }
    }
  }

  outlines
}

data Point { row: Int, column: Int }

fn Point.next(self, axis: Axis) -> Point {
  match axis {
    :across => Point { ..self, column: @column + 1 }
    :down => Point { ..self, row: @row + 1 }
  }
}

// The drawing as an editor shows it. A wide character is followed by an empty cell.
type Sheet { lines: [Line], cells: List<List<Str>> }

fn cells_of(line: Line) -> List<Str> {
  if line.text.has('\t') {
    fail Mistake { line: line.number, message: "draw with spaces, and not tabs" }
  }

  var cells = List<Str>()
  for character in unicode.graphemes(line.text) {
    cells.push(character)
    for _ in 1..unicode.display_width(character) { cells.push("") }
  }

  cells
}

// The sheet is blank past the end of a line, and below the last one.
fn Sheet.at(self, point: Point) -> Str {
  row = @cells.get(point.row - 1) else return " "
  row.get(point.column - 1) else " "
}

fn Sheet.mistake(self, point: Point, message: Str) -> Mistake {
  // An edge that runs off the bottom of the sheet is broken just below its last line.
  line = @lines.get(point.row - 1)?.number else (@lines[@lines.size - 1].number + 1)
  Mistake { line, message: "at column {point.column}, {message}" }
}

fn Sheet.take_box(edit self, corner: Point) -> Outline {
  if @at(corner) != "+" {
    fail @mistake(corner, "'{@at(corner)}' isn't part of a box with four edges of its own")
  }

  var inside = @take_joiners(corner)
  top = @edge(corner, :across)
  left = @edge(corner, :down)
  right = @edge(top.end, :down)
  bottom = @edge(left.end, :across)
  if right.end != bottom.end {
    fail @mistake(corner, "this box's bottom and right edges don't meet")
  }

  if top.stretches != bottom.stretches or left.stretches != right.stretches {
    fail @mistake(corner, "an edge of this box stretches, but the opposite edge doesn't")
  }

  area = Rect {
    across: Span { start: corner.column, end: bottom.end.column + 1 },
    down: Span { start: corner.row, end: bottom.end.row + 1 },
  }

  for at, edit text in inside {
    for cell in @between_sides(area, corner.row + 1 + at) { text += cell }
  }

  @erase(area)
  Outline { area, stretches_across: top.stretches, stretches_down: left.stretches, inside }
}

// A joiner takes no column, so one that starts a label shares a cell with the box's left side. This
// leaves just the side in each cell below the corner, and returns the rest of each cell.
fn Sheet.take_joiners(edit self, corner: Point) -> List<Text> {
  (solid, elastic) = strokes(:down)
  var taken = List<Text>(), point = corner.next(:down)
  loop {
    (side, rest) = unicode.split_prefix_where(@at(point), c => not words.is_joiner(c))
    if side != solid and side != elastic { return taken }
    taken.push(rest)
    @cells[point.row - 1][point.column - 1] = side
    point = point.next(:down)
  }
}

// The characters of a fixed edge and of a stretching one.
table strokes(axis: Axis) -> (Str, Str) {
  :across => ("-", "~")
  :down   => ("|", ":")
}

data Edge { end: Point, stretches: Bool }

// Follows an edge from one corner to the next.
fn Sheet.edge(self, corner: Point, axis: Axis) -> Edge {
  (solid, elastic) = strokes(axis)
  var end = corner.next(axis), stretches = false
  while @at(end) != "+" {
    stroke = @at(end)
    if stroke == elastic {
      stretches = true
    } else if stroke != solid {
      fail @mistake(end, "a box's edge is broken: expected '{solid}', '{elastic}' or '+'")
    }

    end = end.next(axis)
  }

  if end == corner.next(axis) { fail @mistake(corner, "this box has no room for a name") }
  Edge { end, stretches }
}

fn Sheet.between_sides(self, area: Rect, row: Int) -> [Str] {
  @cells[row - 1][area.across.start..area.across.end - 2]
}

fn Sheet.erase(edit self, area: Rect) {
  for edit row in @cells[area.down.start - 1..area.down.end - 1] {
    for column in area.across.start..area.across.end { row[column - 1] = " " }
  }
}

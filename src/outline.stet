// Finds the outlines of boxes in the lines of a drawing.
import unicode
import ./geometry { Axis, Rect, Span }
import ./mistake { Mistake }

pub data Outline {
  area: Rect,  // in the file's columns and lines, counted from 1
  stretches_across: Bool,
  stretches_down: Bool,
  inside: List<Text>,  // a text for each line between the top and the bottom
}

// Returns the outlines by their top left corners, line by line. `first_line` is the number of the
// drawing's first line in its file.
pub fn trace(lines: [Str], first_line: Int) -> List<Outline> {
  var sheet = Sheet { first_line, cells: [] }
  for index, line in lines { sheet.cells.push(cells_of(line, first_line + index)) }

  // Each box is erased once it's traced, so whatever comes next has to be another's corner.
  var outlines = List<Outline>()
  for line in first_line..first_line + lines.size {
    for column in 1..=sheet.cells[line - first_line].size {
      corner = Point { line, column }
      if sheet.at(corner) != " " { outlines.push(sheet.take_box(corner)) }
    }
  }

  outlines
}

data Point { line: Int, column: Int }

fn Point.next(self, axis: Axis) -> Point {
  match axis {
    :across => Point { ..self, column: @column + 1 }
    :down => Point { ..self, line: @line + 1 }
  }
}

fn Point.mistake(self, message: Str) -> Mistake {
  Mistake { line: @line, message: "at column {@column}, {message}" }
}

// The drawing as an editor shows it. A wide character is followed by an empty cell.
type Sheet { first_line: Int, cells: List<List<Str>> }

fn cells_of(text: Str, line: Int) -> List<Str> {
  if text.has('\t') {
    fail Mistake { line, message: "draw with spaces, and not tabs" }
  }

  var cells = List<Str>()
  for character in unicode.graphemes(text) {
    cells.push(character)
    for _ in 1..unicode.display_width(character) { cells.push("") }
  }

  cells
}

// The sheet is blank past the end of a line, and below the last one.
fn Sheet.at(self, point: Point) -> Str {
  row = @cells.get(point.line - @first_line) else return " "
  row.get(point.column - 1) else " "
}

fn Sheet.take_box(edit self, corner: Point) -> Outline {
  if @at(corner) != "+" {
    fail corner.mistake("'{@at(corner)}' isn't part of a box with four edges of its own")
  }

  top = @edge(corner, :across)
  left = @edge(corner, :down)
  right = @edge(top.end, :down)
  bottom = @edge(left.end, :across)
  if right.end != bottom.end {
    fail corner.mistake("this box's bottom and right edges don't meet")
  }

  if top.stretches != bottom.stretches or left.stretches != right.stretches {
    fail corner.mistake("an edge of this box stretches, but the opposite edge doesn't")
  }

  area = Rect {
    across: Span { start: corner.column, end: bottom.end.column + 1 },
    down: Span { start: corner.line, end: bottom.end.line + 1 },
  }

  inside = @text_inside(area)
  @erase(area)
  Outline { area, stretches_across: top.stretches, stretches_down: left.stretches, inside }
}

data Edge { end: Point, stretches: Bool }

// Follows an edge from one corner to the next.
fn Sheet.edge(self, corner: Point, axis: Axis) -> Edge {
  (solid, elastic) = match axis {
    :across => ("-", "~")
    :down => ("|", ":")
  }

  var end = corner.next(axis), stretches = false
  while @at(end) != "+" {
    if @at(end) == elastic {
      stretches = true
    } else if @at(end) != solid {
      fail end.mistake("a box's edge is broken: expected '{solid}', '{elastic}' or '+'")
    }

    end = end.next(axis)
  }

  if end == corner.next(axis) { fail corner.mistake("this box has no room for a name") }
  Edge { end, stretches }
}

fn Sheet.text_inside(self, area: Rect) -> List<Text> {
  rows = @cells[area.down.start + 1 - @first_line..area.down.end - 1 - @first_line]
  rows.map(row => row[area.across.start..area.across.end - 2].join(""))
}

fn Sheet.erase(edit self, area: Rect) {
  for line in area.down.start..area.down.end {
    edit row = @cells[line - @first_line]
    for column in area.across.start..area.across.end { row[column - 1] = " " }
  }
}

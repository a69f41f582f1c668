// Lets tests write a drawing in a few characters.
import random
import ./dimensions { Height, Sizing, Width }
import ./division
import ./drawing { DrawnBox }
import ./geometry { Axis, Rect, Span }
import ./outline { Line }

// Turns a grid such as "aaB/cdB" into a drawing. Each letter is a box over the cells that have it,
// a dot is an empty cell, and a slash starts a new line. A capital is a fixed box of 100 by 50, and
// a small letter stretches both ways from 20 by 30.
pub fn sketch(grid: Str) -> Text {
  rows = grid.split('/').list()
  boxes = Set.of(grid.bytes.filter(cell => cell.is_letter())).map(letter => {
    first = rows.find_where(row => row.has(letter)) else panic("the letter is in the grid")
    top = 1 + first * 5
    left = 1 + rows[first].bytes.find_or_end(letter) * 8
    area = Rect {
      across: Span {
        start: left,
        end: left + rows[first].bytes.count(cell => cell == letter) * 8 - 1,
      },
      down: Span { start: top, end: top + rows.count(row => row.has(letter)) * 5 },
    }

    stretches = letter is 'a'..='z'
    sizing = Sizing {
      width: Width { least: if stretches { 20 } else { 100 }, stretches },
      height: Height { rule: :pixels(if stretches { 30 } else { 50 }), stretches },
    }

    DrawnBox { name: "{Char(letter)}", line: top, area, sizing }
  })

  draw(boxes)
}

// The drawing that has these boxes.
pub fn draw(boxes: [DrawnBox]) -> Text {
  var sheet = List<List<u8>>()
  for box in boxes {
    Sizing { width, height, max_width } = box.sizing
    (left, right) = (box.area.across.start - 1, box.area.across.end - 2)
    (top, bottom) = (box.area.down.start - 1, box.area.down.end - 2)
    sheet.grow_to(bottom + 1, [])
    for y in top..=bottom {
      sheet[y].grow_to(right + 1, ' ')
      for x in left..=right {
        sheet[y][x] = stroke(
          y == top or y == bottom,
          x == left or x == right,
          width.stretches,
          height.stretches,
        )
      }
    }

    var label: List<Text> = [box.name, "w{sign(width.stretches)}{width.least}", height_text(height)]
    if max_width is some(most) { label.push("w<={most}") }
    for y, word in label {
      for x, byte in word.bytes { sheet[top + 1 + y][left + 1 + x] = byte }
    }
  }

  sheet.map(line => line.utf8_lossy() + "\n").join("")
}

fn sign(stretches: Bool) -> Str {
  if stretches { ">=" } else { "=" }
}

fn height_text(height: Height) -> Text {
  size = match height.rule {
    :pixels(pixels) => "{pixels}"
    :shape(shape) => "{shape.across}:{shape.down}+{shape.plus}".trim_suffix("+0")
    :auto => panic("a box has a height of its own")
  }

  "h{sign(height.stretches)}{size}"
}

table stroke(is_top_or_bottom: Bool, is_side: Bool, widens: Bool, lengthens: Bool) -> u8 {
  true  | true  | _     | _     => '+'
  true  | false | false | _     => '-'
  true  | false | true  | _     => '~'
  false | true  | _     | false => '|'
  false | true  | _     | true  => ':'
  false | false | _     | _     => ' '
}

// The characters that the boxes are drawn over. The tests' models use this, and not the program's
// own `bounds_of`, so that they don't share its mistakes.
pub fn span_of(boxes: [DrawnBox], axis: Axis = :across) -> Span {
  edges = boxes.flat_map(box => [box.area.span(axis).start, box.area.span(axis).end]).sorted()
  Span { start: edges[0], end: edges[edges.size - 1] }
}

// Lines that follow one another in a file.
pub fn numbered(texts: [Str], first_line: Int = 1) -> List<Line> {
  List.filled_by(texts.size, at => Line { number: first_line + at, text: texts[at] })
}

pub fn sketched_boxes(grid: Str) -> List<DrawnBox> { drawing.parse(numbered(sketch(grid).lines())) }

// A grid that can always be cut into rows and columns, and is the same for the same seed.
pub fn random_grid(seed: u64, letters: Str = "abcdefGHIJ..") -> Text {
  var rng = random.new(seed), shuffled = copy letters.bytes
  rng.shuffle(edit shuffled)
  side = Span { start: 0, end: letters.size }
  var areas: List<Rect> = [Rect { across: side, down: side }]
  while areas.size < letters.size {
    at = rng.below(areas.size)
    area = areas[at]
    axis = Axis.all[rng.below(2)]
    span = area.span(axis)
    if span.length() == 1 { continue }
    cut = span.start + 1 + rng.below(span.length() - 1)
    areas[at] = area.with_span(axis, Span { ..span, end: cut })
    areas.push(area.with_span(axis, Span { ..span, start: cut }))
  }

  var cells = List.filled(letters.size, List.filled(letters.size, u8('.')))
  for at, area in areas {
    for y in area.down.start..area.down.end {
      for x in area.across.start..area.across.end { cells[y][x] = shuffled[at] }
    }
  }

  cells.map(row => row.utf8_lossy()).join("/")
}

// Each grid's boxes, by rank.
pub fn ranked_boxes(grids: [Str]) -> List<List<DrawnBox>> {
  grids.map(grid => division.divide(sketched_boxes(grid), 0).boxes())
}

// Lets tests write a drawing in a few characters.
import random
import ./division
import ./drawing { DrawnBox }
import ./geometry { Axis, Rect, Span }

// Turns a grid such as "aaB/cdB" into a drawing. Each letter is a box over the cells that have it,
// a dot is an empty cell, and a slash starts a new line. A capital is a fixed box of 100 by 50, and
// a small letter stretches both ways from 20 by 30.
pub fn sketch(grid: Str) -> Text {
  rows = grid.split('/').list()
  var sheet = List.filled(rows.size * 5, List.filled(rows[0].size * 8, u8(' ')))
  for letter in Set.of(grid.bytes.filter(cell => cell.is_letter())) {
    first = rows.find_where(row => row.has(letter)) else panic("the letter is in the grid")
    top = first * 5
    bottom = top + rows.count(row => row.has(letter)) * 5 - 1
    left = rows[first].bytes.find_or_end(letter) * 8
    right = left + rows[first].bytes.count(cell => cell == letter) * 8 - 2

    is_fixed = letter is 'A'..='Z'
    for y in top..=bottom {
      for x in left..=right {
        sheet[y][x] = stroke(y == top or y == bottom, x == left or x == right, is_fixed)
      }
    }

    label = if is_fixed { "{Char(letter)} w=100 h=50" } else { "{Char(letter)} w>=20 h>=30" }
    for y, word in label.words().list() {
      for x, byte in word.bytes { sheet[top + 1 + y][left + 1 + x] = byte }
    }
  }

  sheet.map(line => line.utf8_lossy() + "\n").join("")
}

table stroke(is_top_or_bottom: Bool, is_side: Bool, is_fixed: Bool) -> u8 {
  true  | true  | _     => '+'
  true  | false | true  => '-'
  true  | false | false => '~'
  false | true  | true  => '|'
  false | true  | false => ':'
  false | false | _     => ' '
}

pub fn sketched_boxes(grid: Str) -> List<DrawnBox> { drawing.parse(sketch(grid).lines(), 1) }

// A grid that can always be cut into rows and columns, and is the same for the same seed.
pub fn random_grid(seed: u64, letters: Str = "abcdefGHIJ..") -> Text {
  var rng = random.new(seed), shuffled = copy letters.bytes
  rng.shuffle(edit shuffled)
  side = Span { start: 0, end: letters.size }
  var areas: List<Rect> = [Rect { across: side, down: side }]
  while areas.size < letters.size {
    at = rng.below(areas.size)
    area = areas[at]
    axis = Axis.all[rng.below(2)]
    span = area.span(axis)
    if span.length() == 1 { continue }
    cut = span.start + 1 + rng.below(span.length() - 1)
    areas[at] = area.with_span(axis, Span { ..span, end: cut })
    areas.push(area.with_span(axis, Span { ..span, start: cut }))
  }

  var cells = List.filled(letters.size, List.filled(letters.size, u8('.')))
  for at, area in areas {
    for y in area.down.start..area.down.end {
      for x in area.across.start..area.across.end { cells[y][x] = shuffled[at] }
    }
  }

  cells.map(row => row.utf8_lossy()).join("/")
}

// Each grid's boxes, by rank.
pub fn ranked_boxes(grids: [Str]) -> List<List<DrawnBox>> {
  grids.map(grid => division.divide(sketched_boxes(grid), 0).boxes())
}

// Draws many pages to the character, to test which rows stay together past a fixed sidebar.
import random
import ./division
import ./drawing { DrawnBox }
import ./geometry { Rect, Span }
import ./placement { PlacedBox }
import ./random_pages { random_areas, random_box, with_maximum }
import ./screens { lay_out }
import ./sketches { span_of }

const page_columns = 40
const pages_per_seed = 50

type Row = List<DrawnBox>

// A place in a row that's three lines high.
fn in_row(row: Int, across: Span) -> Rect {
  Rect { across, down: Span { start: row * 3, end: row * 3 + 3 } }
}

// Boxes side by side, with gaps or blanks between them.
fn random_row(edit rng: random.Rng, row: Int) -> Row {
  var boxes = List<DrawnBox>(), start = rng.below(2) * rng.below(20)
  loop {
    end = start + 3 + rng.below(18)
    if end > page_columns { return boxes }
    boxes.push(random_box(edit rng, in_row(row, Span { start, end }), rng.below(2) == 0))
    start = end + rng.below(12)
  }
}

// Whether the row is below all that's drawn above it, and above all that's drawn below it.
fn has_own_lines(row: Row, screen: [PlacedBox]) -> Bool {
  screen.filter(box => row.has(box.drawn)).all(box => {
    screen.all(other => keeps_above(box, other) and keeps_above(other, box))
  })
}

fn keeps_above(upper: PlacedBox, lower: PlacedBox) -> Bool {
  upper.drawn.area.down.end > lower.drawn.area.down.start
    or upper.area.down.end <= lower.area.down.start
}

fn faces(box: DrawnBox, other: Row) -> Bool {
  other.any(each => each.area.across.overlaps(box.area.across))
}

fn has_story_facing(row: Row, other: Row) -> Bool {
  row.any(box => box.sizing.width.stretches and faces(box, other))
}

fn lines_up(ends: Span, other: [DrawnBox]) -> Bool {
  other.any(box => ends.start - 2 <= box.area.across.start <= ends.start + 2)
    and other.any(box => ends.end - 2 <= box.area.across.end <= ends.end + 2)
}

// README.md's rule, for two rows of boxes side by side. It compares boxes, and cuts no columns.
fn runs_past_sidebar(row: Row, other: Row) -> Bool {
  (ends, whole) = (span_of(row), span_of(row + other))
  (left, right) = (ends.start - whole.start, whole.end - ends.end)
  is_centred = left >= 3 and right >= 3 and left - 1 <= right <= left + 1
  other.any(box => not box.sizing.width.stretches and not faces(box, row))
    and (has_story_facing(row, other) or has_story_facing(other, row))
    and (not is_centred or lines_up(ends, other))
}

test "two rows stay together exactly when the rule says so" (seed: u64) {
  var rng = random.new(seed)
  for _ in 0..pages_per_seed {
    upper = random_row(edit rng, 0)
    lower = random_row(edit rng, 1)
    stay_together = runs_past_sidebar(upper, lower) or runs_past_sidebar(lower, upper)
    expect division.divide(upper + lower, 10).kind() == if stay_together { "row" } else { "column" }
  }
}

fn expect_centred(centred: DrawnBox, boxes: [DrawnBox], spare: u16) {
  screen = lay_out(boxes, spare)
  placed = screen.boxes.first_where(box => box.drawn == centred) else panic("every box is placed")
  (left, right) = (placed.area.across.start, screen.width - placed.area.across.end)
  expect (left - right).abs() <= 1
  expect has_own_lines([centred], screen.boxes)
}

test "a centred box that lines up with nothing is centred on any screen" (seed: u64, spare: u16) {
  var rng = random.new(seed)
  for _ in 0..pages_per_seed {
    rows = 2 + rng.below(5)
    middle = rng.below(rows)
    var above = List<DrawnBox>(), below = List<DrawnBox>()
    for row in 0..middle { above.append(random_row(edit rng, row)) }
    for row in middle + 1..rows { below.append(random_row(edit rng, row)) }

    whole = span_of(above + below)
    blank = 3 + rng.below(14)
    across = Span { start: whole.start + blank, end: whole.end - blank }

    // The rows on one side may stay together, and then they count as one.
    if across.length() < 3 or lines_up(across, above) or lines_up(across, below) { continue }

    centred = random_box(edit rng, in_row(middle, across), rng.below(2) == 0)
    expect_centred(centred, above + [centred] + below, spare)
  }
}

// Boxes of any height, in rows and columns that nest. There may be none.
fn random_block(edit rng: random.Rng, across: Span, down: Span) -> List<DrawnBox> {
  count = rng.below(8)
  if count == 0 { return [] }
  random_areas(edit rng, Rect { across, down }, count)
    .map(area => random_box(edit rng, area, rng.below(2) == 0))
}

test "a centred box is centred between blocks of nested boxes" (seed: u64, spare: u16) {
  var rng = random.new(seed)
  for _ in 0..pages_per_seed {
    sheet = Span { start: 0, end: 20 + rng.below(60) }
    top = 5 + rng.below(25)
    down = Span { start: top, end: top + 3 + rng.below(8) }
    above = random_block(edit rng, sheet, Span { start: 0, end: top })
    below =
      random_block(edit rng, sheet, Span { start: down.end, end: down.end + 5 + rng.below(25) })
    if above.is_empty() and below.is_empty() { continue }

    whole = span_of(above + below)
    blank = 3 + rng.below(whole.length() / 2)
    across = Span { start: whole.start + blank, end: whole.end - blank }
    if across.length() < 3 or lines_up(across, above) or lines_up(across, below) { continue }

    centred = random_box(edit rng, Rect { across, down }, rng.below(2) == 0)
    var boxes = above + [centred] + below
    expect_centred(centred, boxes, spare)

    for edit box in boxes { box.sizing = with_maximum(edit rng, box.sizing) }
    expect_centred(boxes[above.size], boxes, spare)
  }
}

test "a row is placed below another unless a story runs on between them" (seed: u64, spare: u16) {
  var rng = random.new(seed)
  for _ in 0..pages_per_seed {
    upper = random_row(edit rng, 0)
    lower = random_row(edit rng, 1)
    if not has_story_facing(upper, lower) and not has_story_facing(lower, upper) {
      expect has_own_lines(lower, lay_out(upper + lower, spare).boxes)
    }
  }
}

test "boxes with nothing drawn beside them are placed one below another" (seed: u64, spare: u16) {
  var rng = random.new(seed)
  for _ in 0..pages_per_seed {
    var boxes = List<DrawnBox>()
    for row in 0..2 + rng.below(5) {
      choices = random_row(edit rng, row)
      boxes.push(choices[rng.below(choices.size)])
    }

    screen = lay_out(boxes, spare).boxes
    for box in boxes { expect has_own_lines([box], screen) }
  }
}

test "stories that run on past one sidebar or two keep the same edges" (seed: u64, spare: u16) {
  var rng = random.new(seed)
  for _ in 0..pages_per_seed {
    story = Span { start: 4 + rng.below(4), end: page_columns - 4 - rng.below(4) }
    left = Span { start: 0, end: story.start - 1 }
    right = Span { start: story.end + 1, end: page_columns }
    rows = 2 + rng.below(5)
    var boxes = List<DrawnBox>()
    for row in 0..rows { boxes.push(random_box(edit rng, in_row(row, story), true)) }

    sides: List<List<Span>> = [[left], [right], [left, right]]
    for side in sides[rng.below(3)] {
      first = rng.below(rows)
      var sidebar = random_box(edit rng, in_row(first, side), false)
      sidebar.area.down.end = boxes[first + rng.below(rows - first)].area.down.end
      boxes.push(sidebar)
    }

    stories = lay_out(boxes, spare).boxes.filter(box => box.drawn.sizing.width.stretches)
    expect stories.map(box => box.area.across) == List.filled(rows, stories[0].area.across)
  }
}

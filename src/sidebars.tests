// Draws many pages to the character, to test which rows stay together past a fixed sidebar.
import random
import ./division
import ./drawing { DrawnBox, Extent, Sizing }
import ./geometry { Rect, Span }
import ./placement { PlacedBox }

const page_columns = 40
const pages_per_seed = 50

type Row = List<DrawnBox>

fn random_box(edit rng: random.Rng, row: Int, across: Span, stretches: Bool) -> DrawnBox {
  DrawnBox {
    name: "box-{row}-{across.start}",
    area: Rect { across, down: Span { start: row * 3, end: row * 3 + 3 } },
    sizing: Sizing {
      width: Extent { least: 1 + rng.below(300), stretches },
      height: Extent { least: 1 + rng.below(300), stretches: rng.below(2) == 0 },
    },
  }
}

// Boxes side by side, with gaps or blanks between them.
fn random_row(edit rng: random.Rng, row: Int) -> Row {
  var boxes = List<DrawnBox>(), start = rng.below(2) * rng.below(20)
  loop {
    end = start + 3 + rng.below(18)
    if end > page_columns { return boxes }
    boxes.push(random_box(edit rng, row, Span { start, end }, rng.below(2) == 0))
    start = end + rng.below(12)
  }
}

fn boxes_on_screen(boxes: [DrawnBox], spare: u16) -> List<PlacedBox> {
  root = division.divide(boxes, 10)
  width = placement.least_width(root, 5) + spare
  (placement.place_page(root, 5, width) else panic("the page fits")).boxes
}

// Whether the row is below all that's drawn above it, and above all that's drawn below it.
fn has_own_lines(row: Row, screen: [PlacedBox]) -> Bool {
  screen.filter(box => row.has(box.drawn)).all(box => {
    screen.all(other => keeps_above(box, other) and keeps_above(other, box))
  })
}

fn keeps_above(upper: PlacedBox, lower: PlacedBox) -> Bool {
  upper.drawn.area.down.end > lower.drawn.area.down.start
    or upper.area.down.end <= lower.area.down.start
}

fn faces(box: DrawnBox, other: Row) -> Bool {
  other.any(each => each.area.across.overlaps(box.area.across))
}

fn has_story_facing(row: Row, other: Row) -> Bool {
  row.any(box => box.sizing.width.stretches and faces(box, other))
}

test "a row is placed below another unless a story runs on between them" (seed: u64, spare: u16) {
  var rng = random.new(seed)
  for _ in 0..pages_per_seed {
    upper = random_row(edit rng, 0)
    lower = random_row(edit rng, 1)
    if not has_story_facing(upper, lower) and not has_story_facing(lower, upper) {
      expect has_own_lines(lower, boxes_on_screen(upper + lower, spare))
    }
  }
}

test "boxes with nothing drawn beside them are placed one below another" (seed: u64, spare: u16) {
  var rng = random.new(seed)
  for _ in 0..pages_per_seed {
    var boxes = List<DrawnBox>()
    for row in 0..2 + rng.below(5) {
      choices = random_row(edit rng, row)
      boxes.push(choices[rng.below(choices.size)])
    }

    screen = boxes_on_screen(boxes, spare)
    for box in boxes { expect has_own_lines([box], screen) }
  }
}

test "stories that run on past one sidebar or two keep the same edges" (seed: u64, spare: u16) {
  var rng = random.new(seed)
  for _ in 0..pages_per_seed {
    story = Span { start: 4 + rng.below(4), end: page_columns - 4 - rng.below(4) }
    left = Span { start: 0, end: story.start - 1 }
    right = Span { start: story.end + 1, end: page_columns }
    rows = 2 + rng.below(5)
    var boxes = List<DrawnBox>()
    for row in 0..rows { boxes.push(random_box(edit rng, row, story, true)) }

    sides: List<List<Span>> = [[left], [right], [left, right]]
    for side in sides[rng.below(3)] {
      first = rng.below(rows)
      var sidebar = random_box(edit rng, first, side, false)
      sidebar.area.down.end = boxes[first + rng.below(rows - first)].area.down.end
      boxes.push(sidebar)
    }

    stories = boxes_on_screen(boxes, spare).filter(box => box.drawn.sizing.width.stretches)
    expect stories.map(box => box.area.across) == List.filled(rows, stories[0].area.across)
  }
}

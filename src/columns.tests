// Draws columns at random heights beside a tall rail, to test which of them stand side by side.
import random
import ./division
import ./drawing { DrawnBox }
import ./geometry { Rect, Span }
import ./placement { PlacedBox }
import ./random_pages { random_sizing }

const pages_per_seed = 50
const rail_lines = 36

type Column = List<DrawnBox>

fn random_box(edit rng: random.Rng, across: Span, down: Span) -> DrawnBox {
  DrawnBox {
    name: "box-{down.start}-{across.start}",
    line: down.start,
    area: Rect { across, down },
    sizing: random_sizing(edit rng, rng.below(2) == 0),
  }
}

// From the left. One is the rail, and the others have one box or two.
fn random_columns(edit rng: random.Rng) -> List<Column> {
  count = 3 + rng.below(5)
  rail = rng.below(count)
  var columns = List<Column>()
  for at in 0..count {
    across = Span { start: 12 * at, end: 12 * at + 7 + rng.below(6) }
    if at == rail {
      columns.push([random_box(edit rng, across, Span { start: 0, end: rail_lines })])
      continue
    }

    var column = List<DrawnBox>(), start = 3 * rng.below(8)
    for _ in 0..1 + rng.below(2) {
      end = start + 3 + rng.below(3)
      column.push(random_box(edit rng, across, Span { start, end }))
      start = end + rng.below(5)
    }

    columns.push(column)
  }

  columns
}

fn is_drawn_above(upper: Column, lower: Column) -> Bool {
  upper.all(box => lower.all(other => box.area.down.end <= other.area.down.start))
}

fn is_placed_above(upper: Column, lower: Column, screen: [PlacedBox]) -> Bool {
  screen.filter(box => upper.has(box.drawn)).all(box => {
    screen.all(other => not lower.has(other.drawn) or box.area.down.end <= other.area.down.start)
  })
}

fn names_in(column: Column) -> List<Text> { column.map(box => box.name).sorted() }

test "beside a rail, what's drawn wholly above or below a story stays there" (
  seed: u64,
  spare: u16,
) {
  var rng = random.new(seed)
  for _ in 0..pages_per_seed {
    drawn = random_columns(edit rng)
    root = division.divide(drawn.flat_map(column => column), 10)
    screen = placement.place_page(root, 5, placement.least_width(root, 5) + spare)?.placement
      else panic("the page fits")

    // README.md's rule. Each column is compared with all that has become one column before it.
    var columns = copy drawn[..1]
    for next in drawn[1..] {
      before = columns[columns.size - 1]
      has_story = (before + next).any(box => box.sizing.width.stretches)
      if has_story and is_drawn_above(before, next) {
        expect is_placed_above(before, next, screen.boxes)
      } else if has_story and is_drawn_above(next, before) {
        expect is_placed_above(next, before, screen.boxes)
      } else {
        columns.push([])
      }

      columns[columns.size - 1].append(next)
    }

    :group(:across, parts) = root.body else panic("the rail makes one row")
    var divided = List<Column>()
    for part in parts {
      if part.content is :node(node) { divided.push(node.boxes()) }
    }

    expect divided.map(names_in) == columns.map(names_in)
  }
}

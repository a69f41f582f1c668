// Tests which columns stand side by side, on examples and on random columns beside a tall rail.
import random
import server/scenarios
import ./commands { expect_report }
import ./drawing { DrawnBox }
import ./geometry { Rect, Span }
import ./placement { PlacedBox }
import ./random_pages { random_box }
import ./screens { lay_out }

const pages_per_seed = 50
const rail_lines = 36

type Column = List<DrawnBox>

// From the left. One is the rail, and the others have one box or two.
fn random_columns(edit rng: random.Rng) -> List<Column> {
  count = 3 + rng.below(5)
  rail = rng.below(count)
  var columns = List<Column>()
  for at in 0..count {
    across = Span { start: 12 * at, end: 12 * at + 7 + rng.below(6) }
    if at == rail {
      down = Span { start: 0, end: rail_lines }
      columns.push([random_box(edit rng, Rect { across, down }, rng.below(2) == 0)])
      continue
    }

    var column = List<DrawnBox>(), start = 3 * rng.below(8)
    for _ in 0..1 + rng.below(2) {
      end = start + 3 + rng.below(3)
      down = Span { start, end }
      column.push(random_box(edit rng, Rect { across, down }, rng.below(2) == 0))
      start = end + rng.below(5)
    }

    columns.push(column)
  }

  columns
}

fn is_drawn_above(upper: Column, lower: Column) -> Bool {
  upper.all(box => lower.all(other => box.area.down.end <= other.area.down.start))
}

fn is_placed_above(upper: Column, lower: Column, screen: [PlacedBox]) -> Bool {
  screen.filter(box => upper.has(box.drawn)).all(box => {
    screen.all(other => not lower.has(other.drawn) or box.area.down.end <= other.area.down.start)
  })
}

fn names_in(column: Column) -> List<Text> { column.map(box => box.name).sorted() }

test "beside a rail, what's drawn wholly above or below a story stays there" (
  seed: u64,
  spare: u16,
) {
  var rng = random.new(seed)
  for _ in 0..pages_per_seed {
    drawn = random_columns(edit rng)
    screen = lay_out(drawn.flat_map(column => column), spare)

    // README.md's rule. Each column is compared with all that has become one column before it.
    var columns = copy drawn[..1]
    for next in drawn[1..] {
      before = columns[columns.size - 1]
      has_story = (before + next).any(box => box.sizing.width.stretches)
      if has_story and is_drawn_above(before, next) {
        expect is_placed_above(before, next, screen.boxes)
      } else if has_story and is_drawn_above(next, before) {
        expect is_placed_above(next, before, screen.boxes)
      } else {
        columns.push([])
      }

      columns[columns.size - 1].append(next)
    }

    :group(:across, parts) = screen.root.body else panic("the rail makes one row")
    var divided = List<Column>()
    for part in parts {
      if part.content is :node(node) { divided.push(node.boxes()) }
    }

    expect divided.map(names_in) == columns.map(names_in)
  }
}

test "a button below a story and further right isn't placed beside it" with scenarios {
  source = """
    layout desktop 1000 gap=16
    +~~~~~~~~~~~~~~~~~~~~~~~~~~~+
    | story h=300               |
    +~~~~~~~~~~~~~~~~~~~~~~~~~~~+
                                  +------------+
                                  | more       |
                                  | w=100 h=40 |
                                  +------------+
    """
  expected = """
    reading order
      1. story
      2. more

    layout desktop 1000 gap=16 margin=0
      column w>=100 h=356
        row w>=1 h=300
          box story w>=1 h=300 share=30
          blank share=15
        row w=100 h=40
          blank
          box more w=100 h=40

    screen 1184 x 356 (desktop)
      box       x    y  width  height
      story     0    0    784     300
      more   1084  316    100      40
      row at 0,0: story 784 + blank 400 = 1184
      row at 0,316: blank 1084 + more 100 = 1184

    """
  expect_report(source, "--width 1184", expected)
}

test "a hero below a logo and a sign-in box isn't placed between them" with scenarios {
  source = """
    layout desktop 1000 gap=16
    +------------+                          +------------+
    | logo       |                          | signin     |
    | w=100 h=40 |                          | w=100 h=40 |
    +------------+                          +------------+
                   +~~~~~~~~~~~~~~~~~~~~~~+
                   | hero h=300           |
                   +~~~~~~~~~~~~~~~~~~~~~~+
    """
  expected = """
    reading order
      1. logo
      2. signin
      3. hero

    layout desktop 1000 gap=16 margin=0
      column w>=216 h=356
        row w=216 h=40
          box logo w=100 h=40
          blank
          box signin w=100 h=40
        row w>=1 h=300
          blank share=15
          box hero w>=1 h=300 share=25
          blank share=15

    screen 1200 x 356 (desktop)
      box        x   y  width  height
      logo       0   0    100      40
      signin  1100   0    100      40
      hero     331  56    537     300
      row at 0,0: logo 100 + blank 984 + gap 16 + signin 100 = 1200
      row at 0,56: blank 331 + hero 537 + blank 332 = 1200

    """
  expect_report(source, "--width 1200", expected)
}

test "a button below a story isn't placed beside it, next to a tall rail" with scenarios {
  source = """
    layout desktop 1024 gap=16 margin=24
    +~~~~~~~~~~~~~~~~~~~~~~~~~~+                +----------+
    | story h=300              |                : rail     :
    +~~~~~~~~~~~~~~~~~~~~~~~~~~+                : w=300    :
                                 +------------+ : h>=100   :
                                 | more w=120 | :          :
                                 | h=40       | :          :
                                 +------------+ +----------+
    """
  expected = """
    reading order
      1. story
      2. more
      3. rail

    layout desktop 1024 gap=16 margin=24
      row w>=436 h>=356
        column w>=120 h=356
          row w>=1 h=300
            box story w>=1 h=300 share=29
            blank share=15
          row w=120 h=40
            blank
            box more w=120 h=40
        box rail w=300 h>=100

    screen 1440 x 404 (desktop)
      box       x    y  width  height
      story    24   24    703     300
      more    980  340    120      40
      rail   1116   24    300     356
      row at 24,24: group 1076 + gap 16 + rail 300 = 1392
      row at 24,24: story 703 + blank 373 = 1076
      row at 24,340: blank 956 + more 120 = 1076

    """
  expect_report(source, "--width 1440", expected)
}

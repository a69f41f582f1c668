import random
import ./dimensions { Height, Shape, Sizing, Width }
import ./division
import ./drawing { DrawnBox }
import ./geometry { Rect, Span }
import ./page
import ./placement
import ./random_pages { Style, random_wireframe }
import ./wireframe

const pages_per_seed = 10

fn rectangles(screen: page.Screen) -> List<Rect> {
  screen.placement.boxes.map(box => box.area) + screen.placement.rows.map(row => row.area)
}

fn has_twins(node: Node) -> Bool {
  :group(axis, parts) = node.body else return false
  shaped = parts.filter(part => part.has_shape() and part.track.weight > 0)
  (axis is :across and shaped.any(part => shaped.count(other => other.track == part.track) > 1))
    or parts.any(part => part.content is :node(inner) and has_twins(inner))
}

test "a page is as if each shape's height were written as a number" (seed: u64, spare: u16) {
  style = each(Style.all)
  var rng = random.new(seed)
  for _ in 0..pages_per_seed {
    var source = random_wireframe(edit rng, style)
    source.layouts.truncate(1)
    shaped = page.compile(source)
    width = shaped.versions[0].least_width() + [0, spare % 200, spare][rng.below(3)]
    screen = shaped.screen(width)
    for edit box in source.layouts[0].boxes {
      :shape(shape) = box.sizing.height.rule else continue
      placed = screen.placement.boxes.first_where(each => each.drawn.name == box.name)
        else panic("every box is placed")
      scaled = placed.area.across.length() * shape.down
      number = scaled / shape.across + Int(scaled % shape.across > 0) + shape.plus
      box.sizing.height.rule = :pixels(number)

      // Twins need shapes to keep their widths, so the flattest one stands for part of the number.
      if has_twins(shaped.versions[0].root) {
        plus = number - placed.area.across.length().ceil_div(10_000)
        box.sizing.height.rule = :shape(Shape { across: 10_000, down: 1, plus })
      }
    }

    numbered = page.compile(source).screen(width)
    expect rectangles(screen) == rectangles(numbered)
    expect screen.height == numbered.height
  }
}

test "shapes and maximums change no cut, no order and no width that's needed" (seed: u64) {
  style = each(Style.all)
  var rng = random.new(seed)
  for _ in 0..pages_per_seed {
    var source = random_wireframe(edit rng, style)
    before = outline_of(source)
    for edit layout in source.layouts {
      layout.max_width = none
      for edit box in layout.boxes {
        box.sizing.max_width = none
        if box.sizing.height.rule is :shape(shape) { box.sizing.height.rule = :pixels(shape.plus) }
      }
    }

    expect outline_of(source) == before
  }
}

// The reading order and each layout's cuts and least widths, or else what's wrong with the page.
fn outline_of(source: wireframe.Wireframe) -> List<Text> {
  compiled = page.compile(source) catch rejected {
    return rejected.mistakes.map(mistake => mistake.message)
  }

  compiled.reading_order + compiled.versions.map(version => cuts_of(version.root))
}

fn cuts_of(node: Node) -> Text {
  inside = match node.body {
    :box(box) => box.name
    :group(_, parts) => parts
      .filter_map(part => if part.content is :node(inner) { cuts_of(inner) } else { none })
      .join(" ")
  }

  "{node.kind()} {node.sizing.width.least} ({inside})"
}

test "a column of the tallest shapes on the widest screen doesn't overflow" {
  boxes = List.filled_by(8000, at => DrawnBox {
    name: "box-{at}",
    line: 3 * at,
    area: Rect { across: Span { start: 0, end: 9 }, down: Span { start: 3 * at, end: 3 * at + 3 } },
    sizing: Sizing {
      width: Width { least: 1, stretches: true },
      height: Height {
        rule: :shape(Shape { across: 1, down: 10_000, plus: 1_000_000_000 }),
        stretches: at % 2 == 0,
      },
    },
  })

  placed =
    placement.place_page(division.divide(boxes, 0), 0, 1_000_000_000) else panic("the page fits")
  expect placed.placement.boxes.last()?.area.down.end == 8000 * 10_001_000_000_000
}

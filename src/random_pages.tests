// Makes drawings with boxes of all proportions, nested to any depth, and whole wireframes of them.
import random
import ./dimensions { Height, Shape, Sizing, Width }
import ./drawing { DrawnBox }
import ./geometry { Axis, Rect, Span }
import ./sketches
import ./wireframe { Layout, Wireframe }

// The characters that a box needs for its edges, its name and its sizes.
table least_length(axis: Axis) -> Int {
  :across => 8
  :down   => 5
}

// Cuts the area into at most `count` boxes, which are listed as they're cut. Some are drawn short
// of their room, which leaves gaps, blanks and ragged edges.
pub fn random_areas(edit rng: random.Rng, area: Rect, count: Int) -> List<Rect> {
  axes = Axis.all.filter(axis => area.span(axis).length() > 2 * least_length(axis))
  if count == 1 or axes.is_empty() {
    across = trimmed(edit rng, area.across, least_length(:across))
    return [Rect { across, down: trimmed(edit rng, area.down, least_length(:down)) }]
  }

  axis = axes[rng.below(axes.size)]
  (span, least) = (area.span(axis), least_length(axis))
  cut = span.start + least + rng.below(span.length() - 2 * least)
  first = area.with_span(axis, Span { ..span, end: cut })
  second = area.with_span(axis, Span { ..span, start: cut + rng.below(2) })
  in_first = 1 + rng.below(count - 1)
  areas = random_areas(edit rng, first, in_first)
  areas + random_areas(edit rng, second, count - areas.size)
}

fn trimmed(edit rng: random.Rng, span: Span, least: Int) -> Span {
  if rng.below(3) > 0 { return span }
  length = least + rng.below(span.length() - least + 1)
  start = span.start + rng.below(span.length() - length + 1)
  Span { start, end: start + length }
}

// A box with random sizes, which is named after its place.
pub fn random_box(edit rng: random.Rng, area: Rect, widens: Bool) -> DrawnBox {
  DrawnBox {
    name: "box-{area.down.start}-{area.across.start}",
    line: area.down.start,
    area,
    sizing: random_sizing(edit rng, widens),
  }
}

fn random_sizing(edit rng: random.Rng, widens: Bool) -> Sizing {
  Sizing {
    width: Width { least: 1 + rng.below(300), stretches: widens },
    height: Height { rule: :pixels(1 + rng.below(300)), stretches: rng.below(2) == 0 },
  }
}

// Gives most stretching widths a maximum, so that whole rows and columns often have one.
pub fn with_maximum(edit rng: random.Rng, sizing: Sizing) -> Sizing {
  if not sizing.width.stretches or rng.below(4) == 0 { return sizing }
  Sizing { ..sizing, max_width: sizing.width.least + rng.below(700) }
}

// The characters that a box needs for its sides and a shape such as h>=16:9+300.
const shape_length = 13

fn with_shape(edit rng: random.Rng, sizing: Sizing) -> Sizing {
  :pixels(pixels) = sizing.height.rule else panic("the box has no shape yet")
  plus = rng.below(2) * pixels
  shape = Shape { across: 1 + rng.below(20), down: 1 + rng.below(9), plus }
  Sizing { ..sizing, height: Height { ..sizing.height, rule: :shape(shape) } }
}

pub data RandomPage { text: Text, source: Wireframe }

// A file with up to four layouts that all fit their widths, and what it should be read as. The
// layouts mostly have their boxes in the same order, and every box is optional.
pub fn random_page(edit rng: random.Rng, has_fixed_widths: Bool = true) -> RandomPage {
  var names: List<Text> = ["a", "b", "c", "d", "e", "f", "g"], widths = [3000, 4000, 5000, 6000]
  rng.shuffle(edit names)
  rng.shuffle(edit widths)
  var text = "optional {names.join(" ")}\n", source = Wireframe {}
  for name in names { source.declared[name] = :optional }
  for width in widths[..1 + rng.below(4)] {
    line = text.count("\n") + 1
    var layout = Layout {
      name: "at-{width}",
      line,
      width,
      gap: rng.below(30),
      margin: rng.below(30),
    }

    layout.boxes = random_boxes(edit rng, names, line, has_fixed_widths)
    text += "layout {layout.name} {width} gap={layout.gap} margin={layout.margin}"
    if rng.below(3) == 0 {
      most = width + rng.below(1500)
      layout.max_width = most
      text += " max={most}"
    }

    text += "\n" + sketches.draw(layout.boxes)
    source.layouts.push(layout)
  }

  source.layouts.sort_by(layout => layout.width)
  RandomPage { text, source }
}

fn random_boxes(
  edit rng: random.Rng,
  all_names: [Text],
  heading_line: Int,
  has_fixed_widths: Bool,
) -> List<DrawnBox> {
  sheet = Rect {
    across: Span { start: 1, end: 10 + rng.below(60) },
    down: Span { start: 1, end: 16 + rng.below(25) },
  }

  areas = random_areas(edit rng, sheet, 2 + rng.below(all_names.size - 1))
  var names = copy all_names
  while names.size > areas.size { names.remove(rng.below(names.size)) }
  if rng.below(3) == 0 { names.swap(rng.below(names.size), rng.below(names.size)) }

  has_maximums = rng.below(2) == 0
  has_shapes = rng.below(2) == 0
  var boxes = List<DrawnBox>()
  for at, area in areas {
    widens = not has_fixed_widths or rng.below(2) == 0
    line = heading_line + area.down.start
    var sizing = random_sizing(edit rng, widens)

    // A maximum is written on a line of its own.
    if has_maximums and area.down.length() > least_length(:down) {
      sizing = with_maximum(edit rng, sizing)
    }

    if has_shapes and area.across.length() >= shape_length and rng.below(4) > 0 {
      sizing = with_shape(edit rng, sizing)
    }

    boxes.push(DrawnBox { name: names[at], line, area, sizing })
  }

  boxes.sorted_by(box => (box.area.down.start, box.area.across.start))
}

// A ragged wireframe is a `random_page`, and a regular one has many twins.
pub type Style = ragged | regular

pub fn random_wireframe(edit rng: random.Rng, style: Style) -> Wireframe {
  match style {
    :ragged => random_page(edit rng).source
    :regular => random_twins(edit rng)
  }
}

// One layout that's cut into equal parts, with few different limits, so that twins are common.
fn random_twins(edit rng: random.Rng) -> Wireframe {
  sheet = Rect { across: Span { start: 0, end: 576 }, down: Span { start: 0, end: 36 } }
  var layout = Layout { name: "twins", line: 1, width: 3000, gap: rng.below(30), margin: 0 }
  for at, area in equal_areas(edit rng, sheet, :across, 3) {
    if at > 0 and rng.below(12) == 0 { continue }
    var sizing = random_sizing(edit rng, rng.below(8) > 0)
    sizing.width.least = if rng.below(8) > 0 { 1 } else { 20 }
    if sizing.width.stretches and rng.below(3) == 0 { sizing.max_width = 20 + 20 * rng.below(2) }
    if rng.below(4) > 0 { sizing = with_shape(edit rng, sizing) }
    layout.boxes.push(DrawnBox { name: "box-{at}", line: area.down.start, area, sizing })
  }

  Wireframe { layouts: [layout] }
}

fn equal_areas(edit rng: random.Rng, area: Rect, axis: Axis, depth: Int) -> List<Rect> {
  span = area.span(axis)
  count = 2 + rng.below(3)
  length = span.length() / count
  var areas = List<Rect>()
  for at in 0..count {
    start = span.start + at * length
    part = area.with_span(axis, Span { start, end: start + length })
    if depth > 1 and rng.below(2) == 0 {
      areas.append(equal_areas(edit rng, part, axis.other(), depth - 1))
    } else {
      areas.push(part)
    }
  }

  areas
}

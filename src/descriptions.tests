// Lays pages out again from their written descriptions alone, as README.md tells another program
// to. The proofs would allow any description, and any sizes over the minimums.
import json { Json }
import random
import ./drawing { DrawnBox }
import ./geometry { Axis, Rect, Span }
import ./json_report
import ./page
import ./random_pages { random_page }
import ./text_report

data Report is Json { layouts: List<Description> }

data Description is Json {
  name: Text,
  width: Int,
  gap: Int,
  margin: Int,
  max_width: Int? = none,
  root: Part,
}

data Part is Json {
  kind: Text,
  name: Text? = none,
  width: Int? = none,
  min_width: Int? = none,
  height: Int? = none,
  min_height: Int? = none,
  size: Int = 0,
  share: Int = 0,
  parts: List<Part> = [],
}

fn Part.fixed(self, axis: Axis) -> Int? {
  if axis is :across { @width } else { @height }
}

fn Part.least(self, axis: Axis) -> Int {
  minimum = if axis is :across { @min_width } else { @min_height }
  @fixed(axis) else minimum else @size
}

// A box or a group that stretches pays for one gap out of its share.
fn Part.charge(self, gap: Int) -> Int {
  if @kind == "blank" { 0 } else { gap }
}

// Where each part ends. Parts that would be under their minimums are held there, all at once.
fn ends_of(parts: [Part], axis: Axis, room: Span, gap: Int) -> List<Int> {
  whole = parts.sum(part => part.share)
  var spare = room.length()
  for part in parts {
    spare += if part.share == 0 { -part.least(axis) } else { part.charge(gap) }
  }

  held = parts.map(part => {
    is_short = spare * part.share < (part.least(axis) + part.charge(gap)) * whole
    if is_short { Part { ..part, share: 0 } } else { part }
  })

  if held != parts { return ends_of(held, axis, room, gap) }

  var ends = List<Int>(), pixels = room.start, shares = 0
  for part in parts {
    pixels += if part.share == 0 { part.least(axis) } else { -part.charge(gap) }
    shares += part.share
    ends.push(pixels + spare * shares / whole)
  }

  ends
}

// The rectangles of the boxes and of the rows, each from the top left.
data Rectangles { boxes: List<(Text, Rect)> = [], rows: List<Rect> = [] }

fn Rectangles.add(edit self, part: Part, room: Rect, gap: Int) {
  if part.name is some(name) {
    var area = room
    for axis in Axis.all {
      start = room.span(axis).start
      if part.fixed(axis) is some(size) {
        area = area.with_span(axis, Span { start, end: start + size })
      }
    }

    @boxes.push((name, area))
  } else if part.kind is "row" | "column" {
    axis = if part.kind == "row" { Axis.across } else { Axis.down }
    if axis is :across { @rows.push(room) }

    var start = room.span(axis).start
    for at, end in ends_of(part.parts, axis, room.span(axis), gap) {
      @add(part.parts[at], room.with_span(axis, Span { start, end }), gap)
      start = end
    }
  }
}

// A page of one layout, which can't contradict itself.
fn random_compiled(seed: u64) -> page.Page {
  var rng = random.new(seed), source = random_page(edit rng).source
  source.layouts.truncate(1)
  page.compile(source)
}

fn description_of(compiled: page.Page) -> Description {
  json.decode<Report>(json_report.write(compiled, [])).layouts[0]
}

test "a layout's description gives just the rectangles that are written" (seed: u64, spare: u16) {
  compiled = random_compiled(seed)
  Description { gap, margin, max_width, root, .. } = description_of(compiled)

  // Minimums hold more of the parts on a screen that only just fits.
  for extra in [0, spare % 200, spare] {
    screen = compiled.screen(root.least(:across) + 2 * margin + extra)
    expect screen.height == root.least(:down) + 2 * margin

    page_width = min(screen.width, max_width else screen.width)
    right = screen.width - (screen.width - page_width) / 2
    room = Rect {
      across: Span { start: right - page_width + margin, end: right - margin },
      down: Span { start: margin, end: screen.height - margin },
    }

    var expected = Rectangles {}
    expected.add(root, room, gap)
    expect screen.placement.boxes.map(box => (box.drawn.name, box.area)) == expected.boxes
    expect screen.placement.rows.map(row => row.area) == expected.rows
  }
}

fn Part.names(self) -> List<Text> {
  if @name is some(name) { [name] } else { @parts.flat_map(part => part.names()) }
}

// Expects a part to stretch if any box in it does, and its share to be the size that it was drawn.
fn expect_drawn_shares(group: Part, boxes: [DrawnBox]) {
  axis = if group.kind == "row" { Axis.across } else { Axis.down }
  for part in group.parts.filter(each => each.kind is not "gap" | "blank") {
    inside = boxes.filter(box => part.names().has(box.name))
    edges = inside.flat_map(box => [box.area.span(axis).start, box.area.span(axis).end]).sorted()
    drawn = edges[edges.size - 1] - edges[0] + Int(axis is :across)
    stretches = inside.any(box => box.sizing.extent(axis).stretches)
    expect (part.fixed(axis) is none) == stretches
    expect part.share == if stretches { drawn } else { 0 }
    expect_drawn_shares(part, inside)
  }
}

test "whatever holds a stretching box has a share, which is its drawn size" (seed: u64) {
  compiled = random_compiled(seed)
  expect_drawn_shares(description_of(compiled).root, compiled.versions[0].layout.boxes)
}

fn Part.lines(self, indent: Str, is_shared: Bool) -> List<Text> {
  var words: List<Text> = [@kind]
  if @name is some(name) { words.push(name) }
  if @kind != "blank" {
    for (letter, axis) in [("w", Axis.across), ("h", Axis.down)] {
      words.push("{letter}{if @fixed(axis) is none { ">=" } else { "=" }}{@least(axis)}")
    }
  }

  if is_shared and @share > 0 { words.push("share={@share}") }

  // The text leaves out gaps, and a last blank that takes all the spare pixels.
  has_shares = @parts.count(part => part.share > 0) > 1
  var shown = @parts.filter(part => part.kind != "gap")
  if not has_shares and shown.last()?.kind == "blank" { shown.pop() }

  [indent + words.join(" ")] + shown.flat_map(part => part.lines(indent + "  ", has_shares))
}

test "the text describes the same layout as the JSON" (seed: u64) {
  compiled = random_compiled(seed)
  Description { name, width, gap, margin, max_width, root } = description_of(compiled)
  limit = if max_width is some(most) { " max={most}" } else { "" }
  lines = ["layout {name} {width} gap={gap} margin={margin}{limit}"] + root.lines("  ", false)
  expect text_report.write(compiled, []).cut_text("\n\n").1 == lines.join("\n") + "\n"
}

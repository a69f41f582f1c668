// Lays pages out again from their written descriptions alone, as README.md tells another program
// to. The proofs would allow any description, and any sizes over the minimums.
import json { Json, RawJson }
import random
import ./drawing { DrawnBox }
import ./geometry { Axis, Rect, Span }
import ./json_report
import ./page
import ./random_pages { Style, random_wireframe }
import ./sketches { span_of }
import ./text_report

data Report is Json { layouts: List<Description> }

data Description is Json {
  name: Text,
  width: Int,
  gap: Int,
  margin: Int,
  max_width: Int? = none,
  root: Part,
}

data Part is Json {
  kind: Text,
  name: Text? = none,
  width: Int? = none,
  min_width: Int? = none,
  max_width: Int? = none,
  height: RawJson? = none,  // a number, a shape or null
  min_height: RawJson? = none,
  size: Int = 0,
  share: Int = 0,
  parts: List<Part> = [],
  ends: List<Int> = [],  // where a row's parts end, once it's settled
}

data Shape is Json { across: Int, down: Int, plus: Int }

type Height = pixels(Int) | shape(Shape) | auto

fn Part.written_height(self) -> Height {
  written = @height else @min_height else return :pixels(@size)
  if written.text().to_int() is some(pixels) { return :pixels(pixels) }
  if written.text() == "null" { return :auto }
  :shape(written.decode<Shape>() catch _ { panic("any other height is a shape") })
}

fn Part.is_fixed(self, axis: Axis) -> Bool {
  if axis is :across { @width is not none } else { @height is not none }
}

fn Part.least(self, axis: Axis) -> Int {
  if axis is :across { return @width else @min_width else @size }
  :pixels(pixels) = @written_height() else panic("the height has been worked out")
  pixels
}

fn Part.most(self, axis: Axis) -> Int? {
  if @is_fixed(axis) { @least(axis) } else if axis is :across { @max_width } else { none }
}

// A box or a group that stretches pays for one gap out of its share.
fn Part.charge(self, gap: Int) -> Int {
  if @kind == "blank" { 0 } else { gap }
}

// A rate of `pixels` for every `shares`.
data Rate { pixels: Int, shares: Int }

// The part's size at this rate, times `rate.shares`.
fn Part.size_at(self, rate: Rate, axis: Axis, gap: Int) -> Int {
  size = max(rate.pixels * @share - @charge(gap) * rate.shares, @least(axis) * rate.shares)
  if @most(axis) is some(most) { min(size, most * rate.shares) } else { size }
}

// The rate at which the parts fill `room`, or none if they can't. Their total only bends where one
// of them meets a bound, so this finds the last such rate that fits, and goes straight on from it.
fn final_rate(parts: [Part], axis: Axis, room: Int, gap: Int) -> Rate? {
  var last = Rate { pixels: 0, shares: 1 }
  for part in parts.filter(each => each.share > 0) {
    for bound in [part.least(axis), part.most(axis) else part.least(axis)] {
      bend = Rate { pixels: bound + part.charge(gap), shares: part.share }
      if parts.sum(each => each.size_at(bend, axis, gap)) <= room * bend.shares
          and bend.pixels * last.shares > last.pixels * bend.shares {
        last = bend
      }
    }
  }

  var rate = Rate { pixels: room, shares: 0 }
  for part in parts {
    size = part.size_at(last, axis, gap)
    is_free = size == last.pixels * part.share - part.charge(gap) * last.shares
      and part.most(axis).map(most => most * last.shares) != size
    if part.share > 0 and is_free {
      rate = Rate { pixels: rate.pixels + part.charge(gap), shares: rate.shares + part.share }
    } else {
      rate.pixels -= size / last.shares
    }
  }

  if rate.shares > 0 { rate } else { none }
}

// Where each part ends, before twins are made equal.
fn shared_ends(parts: [Part], axis: Axis, room: Span, gap: Int) -> List<Int> {
  rate = final_rate(parts, axis, room.length(), gap)
    else Rate { pixels: room.length() + gap, shares: 1 }
  var ends = List.filled_by(parts.size, at => {
    room.start + parts[..at + 1].sum(part => part.size_at(rate, axis, gap)) / rate.shares
  })

  if parts.last() is some(last) and last.is_blank_with_no_share() {
    ends[parts.size - 1] = room.end
  }

  ends
}

fn Part.has_shape(self) -> Bool {
  @written_height() is :shape(_) or @parts.any(part => part.has_shape())
}

fn Part.is_like(self, other: Part) -> Bool {
  @min_width is not none
    and @has_shape()
    and other.has_shape()
    and (@share, @min_width, @max_width) == (other.share, other.min_width, other.max_width)
}

fn Part.is_twin_in(self, row: [Part]) -> Bool { row.count(other => @is_like(other)) > 1 }

fn Part.is_blank_with_no_share(self) -> Bool { @kind == "blank" and @share == 0 }

// The widths of a row's parts. Twins give up their extra pixels one at a time.
fn widths_of(row: [Part], room: Span, gap: Int) -> List<Int> {
  edges = [room.start] + shared_ends(row, :across, room, gap)
  var widths = List.filled_by(row.size, at => edges[at + 1] - edges[at])
  places = List.filled_by(row.size, at => at)
  for twin in places {
    while places.any(at => row[at].is_like(row[twin]) and widths[at] < widths[twin]) {
      taker = places.find_where(at => {
        row[at].share > 0 and not row[at].is_twin_in(row) and row[at].max_width != widths[at]
      })

      blank = row.find_where(part => part.is_blank_with_no_share())
      widths[taker else blank else panic("a blank takes what no other part can")] += 1
      widths[twin] -= 1
    }
  }

  widths
}

// The same part with a number for each height, once it's been given these pixels across.
fn Part.settled(self, room: Span, gap: Int) -> Part {
  var settled = copy self
  if @kind == "row" {
    if not @parts.any(part => part.is_blank_with_no_share())
        and @parts.find_last_where(part => part.is_twin_in(@parts)) is some(last) {
      settled.parts.insert(last + 1, Part { kind: "blank" })  // for pixels that fit nowhere else
    }

    widths = widths_of(settled.parts, room, gap)
    settled.ends = List.filled_by(widths.size, at => room.start + widths[..at + 1].sum())
    edges = [room.start] + settled.ends
    for at, edit part in settled.parts {
      part = part.settled(Span { start: edges[at], end: edges[at + 1] }, gap)
    }
  } else {
    settled.parts = @parts.map(part => part.settled(room, gap))
  }

  // A gap in a row has no height.
  heights = settled.parts
    .filter(part => @kind == "column" or part.kind != "gap")
    .map(part => part.least(:down))
  pixels = match @written_height() {
    :pixels(_) => return settled
    :auto => if @kind == "row" { heights.max() else 0 } else { heights.sum() }
    :shape(shape) => {
      width = min(room.length(), @most(:across) else room.length())
      (width * shape.down + shape.across - 1) / shape.across + shape.plus
    }
  }

  number = RawJson.read_json("{pixels}")
  if @is_fixed(:down) { settled.height = number } else { settled.min_height = number }
  settled
}

// The rectangles of the boxes and of the rows, each from the top left.
data Rectangles { boxes: List<(Text, Rect)> = [], rows: List<Rect> = [] }

fn Rectangles.add(edit self, part: Part, room: Rect, gap: Int) {
  if part.name is some(name) {
    var area = room
    for axis in Axis.all {
      start = room.span(axis).start
      if part.most(axis) is some(size) and size < room.span(axis).length() {
        area = area.with_span(axis, Span { start, end: start + size })
      }
    }

    @boxes.push((name, area))
  } else if part.kind is "row" | "column" {
    axis = if part.kind == "row" { Axis.across } else { Axis.down }
    if axis is :across { @rows.push(room) }

    var start = room.span(axis).start
    ends = if axis is :across { part.ends } else { shared_ends(part.parts, axis, room.down, gap) }
    for at, end in ends {
      @add(part.parts[at], room.with_span(axis, Span { start, end }), gap)
      start = end
    }
  }
}

// A page of one layout, which can't contradict itself. Each seed gives a ragged one and a regular
// one.
fn random_compiled(seed: u64) -> page.Page {
  var rng = random.new(seed)
  var source = random_wireframe(edit rng, each(Style.all))
  source.layouts.truncate(1)
  page.compile(source)
}

fn description_of(compiled: page.Page) -> Description {
  json.decode<Report>(json_report.write(compiled, [])).layouts[0]
}

test "a layout's description gives just the rectangles that are written" (seed: u64, spare: u16) {
  compiled = random_compiled(seed)
  Description { gap, margin, max_width, root, .. } = description_of(compiled)

  // Minimums hold more of the parts on a screen that only just fits.
  for extra in [0, spare % 200, spare] {
    screen = compiled.screen(root.least(:across) + 2 * margin + extra)
    page_width = min(screen.width, max_width else screen.width)
    right = screen.width - (screen.width - page_width) / 2
    across = Span { start: right - page_width + margin, end: right - margin }
    settled = root.settled(across, gap)
    expect screen.height == settled.least(:down) + 2 * margin

    room = Rect { across, down: Span { start: margin, end: screen.height - margin } }
    var expected = Rectangles {}
    expected.add(settled, room, gap)
    expect screen.placement.boxes.map(box => (box.drawn.name, box.area)) == expected.boxes
    expect screen.placement.rows.map(row => row.area) == expected.rows
  }
}

fn Part.names(self) -> List<Text> {
  if @name is some(name) { [name] } else { @parts.flat_map(part => part.names()) }
}

// Expects a part to stretch if any box in it does, and its share to be the size that it was drawn.
fn expect_drawn_shares(group: Part, boxes: [DrawnBox]) {
  axis = if group.kind == "row" { Axis.across } else { Axis.down }
  for part in group.parts.filter(each => each.kind is not "gap" | "blank") {
    inside = boxes.filter(box => part.names().has(box.name))
    drawn = span_of(inside, axis).length() + Int(axis is :across)
    stretches = inside.any(box => box.sizing.stretches(axis))
    expect part.is_fixed(axis) != stretches
    expect (part.written_height() is :pixels(_))
      == inside.all(box => box.sizing.height.rule is :pixels(_))
    expect part.share == if stretches { drawn } else { 0 }
    expect_drawn_shares(part, inside)
  }
}

test "whatever holds a stretching box has a share, which is its drawn size" (seed: u64) {
  compiled = random_compiled(seed)
  expect_drawn_shares(description_of(compiled).root, compiled.versions[0].layout.boxes)
}

// Expects each group's maximum to follow from its parts', and a row with one to end with a blank.
// The only other blank with no share is the one after twins.
fn expect_maximums(group: Part) {
  if group.parts.is_empty() { return }
  for part in group.parts { expect_maximums(part) }

  solid = group.parts.filter(part => part.kind is not "gap" | "blank")
  widths = solid.filter_map(part => part.width else part.max_width)
  has_drawn_blank =
    group.kind == "row" and group.parts.any(it => it.kind == "blank" and it.share > 0)
  if group.width is not none or widths.size < solid.size or has_drawn_blank {
    expect group.max_width is none
  } else if group.kind == "row" {
    expect group.max_width == widths.sum() + group.parts.sum(part => part.size)
  } else {
    expect group.max_width == widths.max()
  }

  expect group.parts.find_where(part => part.is_blank_with_no_share()) == place_of_blank(group)
  expect group.parts.count(part => part.is_blank_with_no_share()) <= 1
}

// Where the group should have a blank with no share.
fn place_of_blank(group: Part) -> Int? {
  parts = group.parts
  if group.kind != "row" { return none }
  if group.max_width is not none { return parts.size - 1 }
  if parts.any(part => part.share > 0 and not part.is_twin_in(parts)) { return none }

  (try parts.find_last_where(part => part.is_twin_in(parts))) + 1
}

test "a group's maximum comes from its parts'" (seed: u64) {
  expect_maximums(description_of(random_compiled(seed)).root)
}

fn Part.lines(self, indent: Str, is_shared: Bool) -> List<Text> {
  var words: List<Text> = [@kind]
  if @name is some(name) { words.push(name) }
  if @kind != "blank" {
    words.push("w{if @is_fixed(:across) { "=" } else { ">=" }}{@least(:across)}")
    if @max_width is some(most) { words.push("w<={most}") }
    height = match @written_height() {
      :pixels(pixels) => "{pixels}"
      :shape(shape) => "{shape.across}:{shape.down}+{shape.plus}".trim_suffix("+0")
      :auto => "auto"
    }

    words.push("h{if @is_fixed(:down) { "=" } else { ">=" }}{height}")
  }

  if is_shared and @share > 0 { words.push("share={@share}") }

  // The text leaves out gaps, a blank with no share, and a last one that takes all the spare
  // pixels.
  has_shares = @parts.count(part => part.share > 0) > 1
  var shown = @parts.filter(part => part.kind != "gap" and not part.is_blank_with_no_share())
  if shown.last() is some(last) and last.kind == "blank" and not has_shares { shown.pop() }

  [indent + words.join(" ")] + shown.flat_map(part => part.lines(indent + "  ", has_shares))
}

test "the text describes the same layout as the JSON" (seed: u64) {
  compiled = random_compiled(seed)
  Description { name, width, gap, margin, max_width, root } = description_of(compiled)
  limit = if max_width is some(most) { " max={most}" } else { "" }
  lines = ["layout {name} {width} gap={gap} margin={margin}{limit}"] + root.lines("  ", false)
  expect text_report.write(compiled, []).cut_text("\n\n").1 == lines.join("\n") + "\n"
}

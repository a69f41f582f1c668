// Compiles files with several layouts, and checks the reading order against the drawings
// themselves.
import random
import ./drawing { DrawnBox }
import ./geometry { Axis }
import ./mistake { Mistake }
import ./page
import ./random_pages { random_page }
import ./wireframe { Layout }

const pages_per_seed = 10

// Where each row or column starts, and then where the last one ends. Every box here stretches, so a
// column that's wholly above or below the one before it is part of that one.
fn cuts_in(boxes: [DrawnBox], axis: Axis) -> List<Int> {
  spans = boxes.map(box => box.area.span(axis))
  starts = Set.of(spans.map(span => span.start)).keys().sorted()
  straight = starts.filter(cut => not spans.any(span => span.start < cut < span.end))
    + [spans.map(span => span.end).max() else panic("there are boxes")]

  var cuts = copy straight[..1]
  for at in 1..straight.size - 1 {
    before = between(boxes, axis, cuts[cuts.size - 1], straight[at])
    after = between(boxes, axis, straight[at], straight[at + 1])
    if axis is :down or not (is_wholly_above(before, after) or is_wholly_above(after, before)) {
      cuts.push(straight[at])
    }
  }

  cuts + straight.last_items(1)
}

fn between(boxes: [DrawnBox], axis: Axis, start: Int, end: Int) -> List<DrawnBox> {
  boxes.filter(box => start <= box.area.span(axis).start < end)
}

fn is_wholly_above(upper: [DrawnBox], lower: [DrawnBox]) -> Bool {
  upper.all(box => lower.all(other => box.area.down.end <= other.area.down.start))
}

// README.md's rule for a drawing with no sidebar. It compares two boxes, and builds no tree.
fn has_before(boxes: [DrawnBox], first: DrawnBox, second: DrawnBox) -> Bool {
  for axis in [Axis.down, Axis.across] {
    cuts = cuts_in(boxes, axis)
    next = cuts.count(cut => cut <= first.area.span(axis).start)
    beside = between(boxes, axis, cuts[next - 1], cuts[next])
    if beside.size == boxes.size { continue }
    if beside.has(second) { return has_before(beside, first, second) }
    return cuts[next] <= second.area.span(axis).start and not is_wholly_above([second], [first])
  }

  false
}

fn box_named(layout: Layout, name: Str) -> DrawnBox? {
  layout.boxes.first_where(box => box.name == name)
}

fn demands(layout: Layout, first: Str, second: Str) -> Bool {
  box_named(layout, first) is some(a)
    and box_named(layout, second) is some(b)
    and has_before(layout.boxes, a, b)
}

// By the narrowest layout that draws each, and then by its top left corner.
fn names_in(layouts: [Layout]) -> List<Text> {
  Set.of(layouts.flat_map(layout => layout.boxes.map(box => box.name))).keys()
}

// Takes the first free box each time, as NOTES.md says.
fn plain_order(layouts: [Layout], take unread: List<Text>) -> List<Text>? {
  var names = List<Text>()
  while not unread.is_empty() {
    at = try unread.find_where(name => {
      not unread.any(other => layouts.any(layout => demands(layout, other, name)))
    })

    names.push(unread.remove(at))
  }

  names
}

// A line of a contradiction's message.
data Link { layout: Layout, first: DrawnBox, second: DrawnBox }

// Reads the circle out of a message, and expects all that it says of the drawings to be true.
fn checked_circle(mistake: Mistake, layouts: [Layout]) -> List<Link> {
  lines = mistake.message.lines()
  circle = lines.filter(line => line.contains(" has ")).map(line => {
    words = line.words().list()
    layout = layouts.first_where(each => each.name == words[0]) else panic("no such layout")
    first = box_named(layout, words[2]) else panic("no such box")
    second = box_named(layout, words[words.size - 3]) else panic("no such box")
    (a, b) = (first.area, second.area)
    is_above = a.down.end <= b.down.start
    expect is_above or (a.across.end <= b.across.start and a.down.overlaps(b.down))
    relation = if is_above { "above" } else { "left of" }
    expect line == "  {layout.name} has {first.name} {relation} {second.name} (line {first.line})"
    Link { layout, first, second }
  })

  names = circle.map(link => link.first.name)
  expect circle.map(link => link.second.name) == names[1..] + names[..1]
  expect lines[0] == "the layouts contradict each other on the reading order of {names.join(", ")}"
  expect mistake.line == circle[0].first.line
  circle
}

test "with no sidebars, the order or the contradiction is a plain model's" (seed: u64) {
  var rng = random.new(seed)
  for _ in 0..pages_per_seed {
    drawn = random_page(edit rng, has_fixed_widths: false)
    layouts = drawn.source.layouts
    compiled = page.compile(wireframe.parse(drawn.text)) catch page.Rejected(rejected) {
      expect not rejected.mistakes.is_empty()
      for mistake in rejected.mistakes {
        circle = checked_circle(mistake, layouts)
        expect circle.all(link => has_before(link.layout.boxes, link.first, link.second))

        blamed = circle.map(link => link.first.name)
        expect plain_order(layouts, blamed) is none
        for spared in blamed {
          expect plain_order(layouts, blamed.filter(name => name != spared)) is not none
        }
      }

      continue
    }

    expect compiled.reading_order == plain_order(layouts, names_in(layouts))
  }
}

test "with sidebars too, no box is read after one directly below it or to its right" (seed: u64) {
  var rng = random.new(seed)
  for _ in 0..pages_per_seed {
    drawn = random_page(edit rng)
    layouts = drawn.source.layouts
    compiled = page.compile(wireframe.parse(drawn.text)) catch page.Rejected(rejected) {
      expect layouts.size > 1 and not rejected.mistakes.is_empty()
      for mistake in rejected.mistakes { expect checked_circle(mistake, layouts).size > 1 }
      continue
    }

    expect compiled.reading_order.sorted() == names_in(layouts).sorted()
    for layout in layouts {
      boxes = compiled.reading_order.filter_map(name => box_named(layout, name))
      for at, later in boxes {
        for earlier in boxes[..at] {
          (a, b) = (earlier.area, later.area)
          if a.across.overlaps(b.across) { expect a.down.end <= b.down.start }
          if a.down.overlaps(b.down) { expect a.across.end <= b.across.start }
        }
      }
    }
  }
}

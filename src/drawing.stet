// Reads a drawing as named boxes with sizes.
import ./dimensions { Height, Shape, Sizing, Term, Width, max_term }
import ./geometry { Axis, Rect }
import ./mistake { Mistake }
import ./outline { Line, Outline }
import ./words

pub data DrawnBox {
  name: Text,
  line: Int,   // where its top edge is in the file, for messages
  area: Rect,  // where it is in its drawing
  sizing: Sizing,
} where sizing.height.rule is not :auto

// The smallest rectangle that covers the boxes.
pub fn bounds_of(boxes: [DrawnBox]) -> Rect {
  require not boxes.is_empty()

  var bounds = boxes[0].area
  for box in boxes { bounds = bounds.joined(box.area) }
  bounds
}

pub spec fn has_distinct_names(boxes: [DrawnBox]) -> Bool { boxes.all_distinct(box => box.name) }

// Returns the boxes by their top left corners, line by line.
pub fn parse(lines: [Line]) -> List<DrawnBox> {
  claim if succeeds { has_distinct_names(result) }

  boxes = outline.trace(lines).map(traced => parse_box(traced, lines))
  var names = Set<Text>()
  for box in boxes {
    if not names.add(box.name) {
      fail Mistake { line: box.line, message: "{box.name} is drawn twice in one layout" }
    }
  }

  boxes
}

// What's written in a box.
data Label {
  name: Text? = none,
  width: Width? = none,
  height: Height? = none,
  max_width: Size? = none,
}

fn parse_box(traced: Outline, lines: [Line]) -> DrawnBox {
  top = traced.area.down.start - 1
  line = lines[top].number
  var label = Label {}
  for index, text in traced.inside {
    for word in text.words() { label.add(word, lines[top + 1 + index].number) }
  }

  name = label.name
    else fail Mistake { line, message: "the box at column {traced.area.across.start} has no name" }

  width = label.width else Width { least: 1, stretches: true }
  if width.stretches != traced.stretches_across {
    fail Mistake {
      line,
      message: "{name} needs '-' edges and w=N, or '~' edges and no fixed width",
    }
  }

  max_width = label.max_width
  if max_width is some(most) {
    if not width.stretches {
      fail Mistake { line, message: "{name} has a fixed width, so it can't have w<={most}" }
    }

    if most < width.least {
      fail Mistake { line, message: "{name} has w<={most}, which is under its w>={width.least}" }
    }
  }

  if label.height is some(height) and height.stretches == traced.stretches_down {
    sizing = Sizing { width, height, max_width }
    return DrawnBox { name, line, area: traced.area, sizing }
  }

  fail Mistake { line, message: "{name} needs '|' sides and h=N, or ':' sides and h>=N" }
}

fn Label.add(edit self, word: Str, line: Int) {
  (key, some(digits)) =
    word.cut('=') else return set_once(edit @name, words.parse_name(word, line), "name", line)

  stretches = key.ends_with(">")
  if key is "h" | "h>" and digits.has(':') {
    shape = parse_shape(digits, line)
    return set_once(edit @height, Height { rule: :shape(shape), stretches }, "height", line)
  }

  pixels = words.parse_pixels(digits, 1, line)
  match key {
    "w" | "w>" => set_once(edit @width, Width { least: pixels, stretches }, "width", line)
    "w<" => set_once(edit @max_width, pixels, "maximum width", line)
    "h" | "h>" =>
      set_once(edit @height, Height { rule: :pixels(pixels), stretches }, "height", line)
    else => fail Mistake {
      line,
      message: "'{word}' isn't a size: write w=N, w>=N, w<=N, h=N or h>=N, or a shape such as h=16:9",
    }
  }
}

fn parse_shape(text: Str, line: Int) -> Shape {
  malformed = Mistake {
    line,
    message: "'{text}' isn't a shape: write 16:9 or 16:9+96, with terms from 1 to {max_term.with_commas()}",
  }

  (terms, addition) = text.cut('+')
  (across, some(down)) = terms.cut(':') else fail malformed
  Shape {
    across: parse_term(across) else fail malformed,
    down: parse_term(down) else fail malformed,
    plus: if addition is some(digits) { words.parse_pixels(digits, 1, line) } else { 0 },
  }
}

fn parse_term(digits: Str) -> Term? { Term.of(try digits.parse_digits(10)) }

fn set_once<T>(edit field: T?, take value: T, what: Str, line: Int) {
  if field is not none {
    fail Mistake { line, message: "a box can have only one {what}" }
  }

  field = value
}

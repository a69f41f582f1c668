// Reads a wireframe file: its declarations, and a drawing for each layout.
import unicode
import ./drawing { DrawnBox }
import ./mistake { Mistake }
import ./outline { Line }
import ./words { Pixels }

// One version of the page, for screens that are `width` pixels wide or more.
pub data Layout {
  name: Text,
  line: Int,
  width: Pixels,
  gap: Pixels = 0,
  margin: Pixels = 0,
  max_width: Pixels? = none,  // of the page, with its margins
  boxes: List<DrawnBox> = [],
} where width <= (max_width else width)

pub type Presence = required | optional

pub data Wireframe {
  layouts: List<Layout> = [],  // the narrowest first
  declared: Map<Text, Presence> = Map(),
}

pub spec fn are_by_width(layouts: [Layout]) -> Bool {
  every j in 0..layouts.size {
    every i in 0..j { layouts[i].width <= layouts[j].width }
  }
}

pub fn parse(source: Str) -> Wireframe {
  claim if succeeds {
    not result.layouts.is_empty() and are_by_width(result.layouts)
  }

  claim if succeeds {
    result.layouts.all(layout => drawing.has_distinct_names(layout.boxes))
  }

  // Each line is dealt with before the next is read, so the first mistake among them is reported.
  var wireframe = Wireframe {}, drawings = List<List<Line>>()
  for index, written in source.trim_prefix("\u{feff}").lines() {
    line = index + 1
    match parse_line(written, line) {
      :comment => {}
      :heading(layout) => {
        wireframe.add_layout(layout)
        drawings.push([])
      }
      :declaration(presence, names) => wireframe.declare(presence, names, line)
      :drawn(text) => add_to_drawing(edit drawings, Line { number: line, text })
    }
  }

  if wireframe.layouts.is_empty() { fail Mistake { line: 1, message: "there are no layouts" } }

  for index, edit layout in wireframe.layouts {
    layout.boxes = drawing.parse(drawings[index])
    if layout.boxes.is_empty() {
      fail Mistake { line: layout.line, message: "layout {layout.name} has no boxes" }
    }
  }

  wireframe.layouts.sort_by(layout => layout.width)
  wireframe
}

// What a line of the file holds. An empty line is part of a drawing, but no other kind is.
type Entry = comment | heading(Layout) | declaration(Presence, names: List<Str>) | drawn(Str)

fn parse_line(written: Str, line: Int) -> Entry {
  text = without_comment(written) else return :comment
  refuse_other_spaces(text, line)
  if text.trim().get(0) is some(first) and first.is_letter() {
    parse_statement(text.words().list(), line)
  } else {
    :drawn(text)
  }
}

// Drops a line's comment and the spaces at its end. Returns none if it holds only a comment.
fn without_comment(written: Str) -> Str? {
  (before, comment) = written.cut('#')
  (text, _) = unicode.split_suffix_where(before, c => c == '\t' or is_space(c))
  if text.is_empty() and comment is not none { none } else { text }
}

fn is_space(c: Char) -> Bool { unicode.category(c) is :space_separator }

// They look like the plain space, so the message gives a code point and not a quotation.
fn refuse_other_spaces(text: Str, line: Int) {
  if text.chars.first_where(c => c != ' ' and is_space(c)) is some(space) {
    fail Mistake { line, message: "use a plain space, and not U+{Int(space).hex(4).upper_ascii()}" }
  }
}

fn parse_statement(statement: [Str], line: Int) -> Entry {
  if statement[0] == "layout" { return :heading(parse_heading(statement[1..], line)) }

  presence = Presence.from_name(statement[0]) else fail Mistake {
    line,
    message: "expected layout, required or optional, not '{statement[0]}'",
  }

  :declaration(presence, copy statement[1..])
}

// Adds the line to the last heading's drawing. Above the first heading, it has to be empty.
fn add_to_drawing(edit drawings: List<List<Line>>, take line: Line) {
  if edit drawings.last() is some(lines) {
    lines.push(line)
  } else if not line.text.trim().is_empty() {
    fail Mistake {
      line: line.number,
      message: "a drawing needs a line such as 'layout phone 320' above it",
    }
  }
}

fn Wireframe.declare(edit self, presence: Presence, names: [Str], line: Int) {
  for word in names {
    name = words.parse_name(word, line)
    if @declared.get_or_insert(name, presence) != presence {
      fail Mistake { line, message: "{name} can't be both required and optional" }
    }
  }
}

fn Wireframe.add_layout(edit self, take layout: Layout) {
  line = layout.line
  for other in @layouts {
    if other.name == layout.name {
      fail Mistake { line, message: "there's already a layout named {other.name}" }
    }

    if other.width == layout.width {
      fail Mistake { line, message: "layout {other.name} already starts at {other.width} px" }
    }
  }

  @layouts.push(layout)
}

// Reads the words after `layout`.
fn parse_heading(heading: [Str], line: Int) -> Layout {
  malformed = Mistake { line, message: "expected 'layout NAME WIDTH [gap=N] [margin=N] [max=N]'" }
  [name, width, ..] = heading else fail malformed
  var layout = Layout {
    name: words.parse_name(name, line),
    line,
    width: words.parse_pixels(width, 1, line),
  }

  var keys = Set<Text>()
  for setting in heading[2..] {
    (key, some(digits)) = setting.cut('=') else fail malformed
    if not keys.add(key) {
      // No key can be repeated. Only max says so, since it came later, and the others kept the hint
      // that they had always had.
      if key != "max" { fail malformed }
      fail Mistake { line, message: "a layout can have only one max" }
    }

    match key {
      "gap" => layout.gap = words.parse_pixels(digits, 0, line)
      "margin" => layout.margin = words.parse_pixels(digits, 0, line)
      "max" => layout.max_width = parse_max_width(digits, layout)
      else => fail malformed
    }
  }

  layout
}

fn parse_max_width(digits: Str, layout: Layout) -> Pixels {
  most = words.parse_pixels(digits, 1, layout.line)
  if most >= layout.width { return most }
  fail Mistake {
    line: layout.line,
    message: "layout {layout.name} starts at {layout.width} px, but has max={most}",
  }
}

// Reads a wireframe file: its declarations, and a drawing for each layout.
import ./drawing { DrawnBox }
import ./mistake { Mistake }
import ./words { Pixels }

// One version of the page, for screens that are `width` pixels wide or more.
pub data Layout {
  name: Text,
  line: Int,
  width: Pixels,
  gap: Pixels = 0,
  margin: Pixels = 0,
  boxes: List<DrawnBox> = [],
}

pub type Presence = required | optional

pub data Wireframe {
  layouts: List<Layout> = [],  // the narrowest first
  declared: Map<Text, Presence> = Map(),
}

pub spec fn are_by_width(layouts: [Layout]) -> Bool {
  every j in 0..layouts.size {
    every i in 0..j { layouts[i].width <= layouts[j].width }
  }
}

pub fn parse(source: Str) -> Wireframe {
  claim if succeeds {
    not result.layouts.is_empty() and are_by_width(result.layouts)
  }

  claim if succeeds {
    result.layouts.all(layout => drawing.has_distinct_names(layout.boxes))
  }

  var lines = source.trim_prefix("\u{feff}").lines().map(text => text.cut('#').0)
  var wireframe = Wireframe {}
  for index in 0..lines.size {
    line = index + 1
    first = lines[index].trim().get(0) else continue
    if first.is_letter() {
      wireframe.declare(lines[index].words().list(), line)
      lines[index] = ""  // This leaves only the drawings.
    } else if wireframe.layouts.is_empty() {
      fail Mistake { line, message: "a drawing needs a line such as 'layout phone 320' above it" }
    }
  }

  if wireframe.layouts.is_empty() { fail Mistake { line: 1, message: "there are no layouts" } }

  ends = wireframe.layouts[1..].map(layout => layout.line) + [lines.size]
  for index, edit layout in wireframe.layouts {
    layout.boxes = drawing.parse(lines[layout.line..ends[index]], layout.line + 1)
    if layout.boxes.is_empty() {
      fail Mistake { line: layout.line, message: "layout {layout.name} has no boxes" }
    }
  }

  wireframe.layouts.sort_by(layout => layout.width)
  wireframe
}

fn Wireframe.declare(edit self, statement: [Str], line: Int) {
  if statement[0] == "layout" { return @add_layout(parse_heading(statement[1..], line)) }

  presence = Presence.from_name(statement[0]) else fail Mistake {
    line,
    message: "expected layout, required or optional, not '{statement[0]}'",
  }

  for word in statement[1..] {
    name = words.parse_name(word, line)
    if @declared.get_or_insert(name, presence) != presence {
      fail Mistake { line, message: "{name} can't be both required and optional" }
    }
  }
}

fn Wireframe.add_layout(edit self, take layout: Layout) {
  line = layout.line
  for other in @layouts {
    if other.name == layout.name {
      fail Mistake { line, message: "there's already a layout named {other.name}" }
    }

    if other.width == layout.width {
      fail Mistake { line, message: "layout {other.name} already starts at {other.width} px" }
    }
  }

  @layouts.push(layout)
}

// Reads the words after `layout`.
fn parse_heading(heading: [Str], line: Int) -> Layout {
  malformed = Mistake { line, message: "expected 'layout NAME WIDTH [gap=N] [margin=N]'" }
  [name, width, ..] = heading else fail malformed
  var layout = Layout {
    name: words.parse_name(name, line),
    line,
    width: words.parse_pixels(width, 1, line),
  }

  var keys = Set<Text>()
  for setting in heading[2..] {
    (key, some(digits)) = setting.cut('=') else fail malformed
    if not keys.add(key) { fail malformed }
    match key {
      "gap" => layout.gap = words.parse_pixels(digits, 0, line)
      "margin" => layout.margin = words.parse_pixels(digits, 0, line)
      else => fail malformed
    }
  }

  layout
}

// Writes a page and its screens for people to read.
import unicode
import ./dimensions { HeightRule, Sizing }
import ./page { Page, Screen }
import ./placement { Piece }
import ./tree { Node, Part }

pub fn write(compiled: Page, screens: [Screen]) -> Text {
  var out = "reading order\n"
  for index, name in compiled.reading_order { out += "  {index + 1}. {name}\n" }

  for version in compiled.versions {
    layout = version.layout
    out += "\nlayout {layout.name} {layout.width} gap={layout.gap} margin={layout.margin}"
    if layout.max_width is some(most) { out += " max={most}" }
    out += "\n"
    add_node(edit out, version.root, 1, "")
  }

  for screen in screens { add_screen(edit out, compiled, screen) }

  out
}

fn add_node(edit out: Text, node: Node, depth: Int, suffix: Str) {
  name = if node.body is :box(box) { " {box.name}" } else { "" }
  out += "{"  ".repeat(depth)}{node.kind()}{name} {sizing_text(node.sizing)}{suffix}\n"
  if node.body is :group(_, parts) { add_parts(edit out, parts, depth + 1) }
}

fn add_parts(edit out: Text, parts: [Part], depth: Int) {
  is_shared = parts.count(part => part.track.weight > 0) > 1
  for part in parts {
    suffix = if is_shared and part.track.weight > 0 { " share={part.track.weight}" } else { "" }
    match part.content {
      :node(node) => add_node(edit out, node, depth, suffix)
      :blank(kind) => if kind.is_in_text { out += "{"  ".repeat(depth)}blank{suffix}\n" }
      :gap => {}
    }
  }
}

fn sizing_text(sizing: Sizing) -> Text {
  Sizing { width, height, max_width } = sizing
  limit = if max_width is some(most) { " w<={most}" } else { "" }
  height_text = "h{relation(height.stretches)}{rule_text(height.rule)}"
  "w{relation(width.stretches)}{width.least}{limit} {height_text}"
}

fn relation(stretches: Bool) -> Str {
  if stretches { ">=" } else { "=" }
}

fn rule_text(rule: HeightRule) -> Text {
  match rule {
    :pixels(pixels) => "{pixels}"
    :shape(shape) if shape.plus == 0 => "{shape.across}:{shape.down}"
    :shape(shape) => "{shape.across}:{shape.down}+{shape.plus}"
    :auto => "auto"
  }
}

fn add_screen(edit out: Text, compiled: Page, screen: Screen) {
  out += "\nscreen {screen.width} x {screen.height} ({screen.layout})\n"
  var cells: List<List<Text>> = [["  box", "x", "y", "width", "height"]]
  for box in compiled.in_reading_order(screen.placement.boxes) {
    (x, y) = (box.area.across, box.area.down)
    cells.push(["  {box.drawn.name}", "{x.start}", "{y.start}", "{x.length()}", "{y.length()}"])
  }

  out += unicode.format_table(cells, [:left, :right, :right, :right, :right])
  for row in screen.placement.rows {
    (x, y) = (row.area.across, row.area.down)
    terms = row.listed().map(piece_text).join(" + ")
    out += "  row at {x.start},{y.start}: {terms} = {x.length()}\n"
  }
}

fn piece_text(piece: Piece) -> Text {
  label = if piece.role is :box(name) { name[..] } else { piece.role.kind() }
  "{label} {piece.width}"
}

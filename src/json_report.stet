// Writes a page and its screens for other programs to read.
import json { Encoder }
import ./dimensions { Height }
import ./geometry { Rect }
import ./page { Page, Screen, Version }
import ./placement { PlacedRow }
import ./tree { Node, Part }

pub fn write(compiled: Page, screens: [Screen]) -> Text {
  var out = Encoder.new()
  out.open_object()
  out.add_name("reading_order")
  out.open_list()
  for name in compiled.reading_order { out.add_text(name) }
  out.close_list()
  put_objects(edit out, "layouts", compiled.versions, put_version)
  put_objects(
    edit out,
    "screens",
    screens,
    (edit item, screen) => put_screen(edit item, compiled, screen),
  )
  out.close_object()
  json.pretty(out.finish()) + "\n"
}

fn put_version(edit out: Encoder, version: Version) {
  put_text(edit out, "name", version.layout.name)
  put_int(edit out, "width", version.layout.width)
  put_int(edit out, "gap", version.layout.gap)
  put_int(edit out, "margin", version.layout.margin)
  if version.layout.max_width is some(most) { put_int(edit out, "max_width", most) }
  out.add_name("root")
  out.open_object()
  put_node(edit out, version.root)
  out.close_object()
}

fn put_node(edit out: Encoder, node: Node) {
  put_text(edit out, "kind", node.kind())
  if node.body is :box(box) { put_text(edit out, "name", box.name) }
  width = node.sizing.width
  put_int(edit out, if width.stretches { "min_width" } else { "width" }, width.least)
  if node.sizing.max_width is some(most) { put_int(edit out, "max_width", most) }
  put_height(edit out, node.sizing.height)
  if node.body is :group(_, parts) {
    // Filtering the parts themselves would copy all that's nested in them.
    described = List.filled_by(parts.size, at => at).filter(at => is_described(parts[at]))
    put_objects(edit out, "parts", described, (edit item, at) => put_part(edit item, parts[at]))
  }
}

fn is_described(part: Part) -> Bool {
  :blank(kind) = part.content else return true
  kind.is_in_json
}

fn put_height(edit out: Encoder, height: Height) {
  out.add_name(if height.stretches { "min_height" } else { "height" })
  match height.rule {
    :pixels(pixels) => out.add_int(pixels)
    :shape(shape) => {
      out.open_object()
      put_int(edit out, "across", shape.across)
      put_int(edit out, "down", shape.down)
      put_int(edit out, "plus", shape.plus)
      out.close_object()
    }
    :auto => out.add_null()
  }
}

fn put_part(edit out: Encoder, part: Part) {
  match part.content {
    :node(node) => put_node(edit out, node)
    :blank(_) => put_text(edit out, "kind", "blank")
    :gap => {
      put_text(edit out, "kind", "gap")
      put_int(edit out, "size", part.track.least)
    }
  }

  if part.track.weight > 0 { put_int(edit out, "share", part.track.weight) }
}

fn put_screen(edit out: Encoder, compiled: Page, screen: Screen) {
  put_int(edit out, "width", screen.width)
  put_int(edit out, "height", screen.height)
  put_text(edit out, "layout", screen.layout)
  boxes = compiled.in_reading_order(screen.placement.boxes)
  put_objects(edit out, "boxes", boxes, (edit item, box) => {
    put_text(edit item, "name", box.drawn.name)
    put_rect(edit item, box.area)
  })

  put_objects(edit out, "rows", screen.placement.rows, put_row)
}

fn put_row(edit out: Encoder, row: PlacedRow) {
  put_rect(edit out, row.area)
  put_objects(edit out, "parts", row.listed(), (edit item, piece) => {
    put_text(edit item, "kind", piece.role.kind())
    if piece.role is :box(name) { put_text(edit item, "name", name) }
    put_int(edit item, "width", piece.width)
  })
}

fn put_rect(edit out: Encoder, area: Rect) {
  put_int(edit out, "x", area.across.start)
  put_int(edit out, "y", area.down.start)
  put_int(edit out, "width", area.across.length())
  put_int(edit out, "height", area.down.length())
}

fn put_objects<T>(edit out: Encoder, name: Str, items: [T], put_members: fn(edit Encoder, T)) {
  out.add_name(name)
  out.open_list()
  for item in items {
    out.open_object()
    put_members(edit out, item)
    out.close_object()
  }

  out.close_list()
}

fn put_text(edit out: Encoder, name: Str, text: Str) {
  out.add_name(name)
  out.add_text(text)
}

fn put_int(edit out: Encoder, name: Str, number: Int) {
  out.add_name(name)
  out.add_int(number)
}

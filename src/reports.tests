// The proofs end at a Screen, so this reads the real main's reports back and compares them with it.
import json { Json }
import random
import server/scenarios { run_command }
import ./geometry { Rect }
import ./main
import ./page { Page, Screen }
import ./placement { Piece }
import ./random_pages { random_page }

data JsonReport is Json { reading_order: List<Text>, screens: List<JsonScreen> }

data JsonScreen is Json {
  width: Int,
  height: Int,
  layout: Text,
  boxes: List<JsonArea>,
  rows: List<JsonArea>,
}

// A box has a name, and a row has parts.
data JsonArea is Json {
  name: Text? = none,
  x: Int,
  y: Int,
  width: Int,
  height: Int,
  parts: List<JsonPiece> = [],
}

data JsonPiece is Json { kind: Text, name: Text? = none, width: Int }

fn json_area(area: Rect) -> JsonArea {
  Rect { across, down } = area
  JsonArea {
    x: across.start,
    y: down.start,
    width: across.end - across.start,
    height: down.end - down.start,
  }
}

fn json_piece(piece: Piece) -> JsonPiece {
  match piece.role {
    :box(name) => JsonPiece { kind: "box", name, width: piece.width }
    :group => JsonPiece { kind: "group", width: piece.width }
    :gap => JsonPiece { kind: "gap", width: piece.width }
    :blank(_) => JsonPiece { kind: "blank", width: piece.width }
  }
}

fn json_screen(screen: Screen, reading_order: [Text]) -> JsonScreen {
  boxes = reading_order.filter_map(name => {
    box = try screen.placement.boxes.first_where(each => each.drawn.name == name)
    JsonArea { ..json_area(box.area), name }
  })

  rows = screen.placement.rows.map(row => JsonArea {
    ..json_area(row.area),
    parts: row.pieces
      .filter(piece => piece != Piece { role: :blank(:overflow), width: 0 })
      .map(json_piece),
  })

  JsonScreen { width: screen.width, height: screen.height, layout: screen.layout, boxes, rows }
}

// What the text report says of a screen, with one space between words.
fn screen_lines(screen: JsonScreen) -> List<Text> {
  var lines: List<Text> = [
    "screen {screen.width} x {screen.height} ({screen.layout})",
    "box x y width height",
  ]
  for box in screen.boxes {
    lines.push("{box.name else ""} {box.x} {box.y} {box.width} {box.height}")
  }

  for row in screen.rows {
    terms = row.parts.map(part => "{part.name else part.kind} {part.width}")
    lines.push("row at {row.x},{row.y}: {terms.join(" + ")} = {row.width}")
  }

  lines
}

test "both reports have the page's order and each screen's boxes and rows" (seed: u64, spare: u16)
    with scenarios {
  var rng = random.new(seed)
  drawn = random_page(edit rng)
  compiled = page.compile(drawn.source) catch _ { return }
  widths = drawn.source.layouts.flat_map(layout => [layout.width, layout.width + spare])
  reading_order = compiled.reading_order
  screens = widths.map(width => json_screen(compiled.screen(width), reading_order))
  options = widths.map(width => "-w {width}").join(" ")
  scenarios.run(main.main, autostart: false, () => {
    written = run_command("- {options} --json", input: drawn.text).stdout
    expect json.decode<JsonReport>(written) == JsonReport { reading_order, screens }

    sections = run_command("- {options}", input: drawn.text).stdout
      .split_text("\n\n")
      .map(section => { section.lines().map(line => line.words().list().join(" ")) })

    expect sections[0][1..]
      == List.filled_by(reading_order.size, at => "{at + 1}. {reading_order[at]}")
    expect sections[1 + drawn.source.layouts.size..] == screens.map(screen_lines)
  })
}

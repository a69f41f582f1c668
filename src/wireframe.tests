import random
import ./random_pages { random_page }

const box = "+~~~~~+\n|a h=1|\n+~~~~~+\n"

fn refusal(source: Str) -> Text {
  _ = parse(source) catch mistake { return "{mistake.line}: {mistake.message}" }
  "accepted"
}

test "layouts are sorted by width, each with its own settings and drawing" {
  layouts = parse("layout wide 900 margin=4 gap=8\n{box}\nlayout phone 320\n{box}").layouts
  expect layouts.map(it => "{it.name} {it.width} {it.gap} {it.margin} at {it.line}")
    == ["phone 320 0 0 at 6", "wide 900 8 4 at 1"]
  expect layouts.flat_map(layout => layout.boxes.map(drawn => drawn.line)) == [7, 2]
}

test "declarations and comments can go anywhere" {
  parsed = parse("# Home\noptional x y # adverts\nlayout phone 320\n  required z\n{box}# End")
  expect parsed.declared.keys() == ["x", "y", "z"]
  expect parsed.declared.values() == [:optional, :optional, :required]
}

test "a declaration in the middle of a box takes no room, and still declares its names" {
  parsed = parse("layout phone 320\n+~~~~~+\noptional x\n|a h=1|\n  required z\n+~~~~~+")
  expect parsed == parse("layout phone 320\n{box}optional x\nrequired z")
  expect parsed.declared.keys() == ["x", "z"]
}

test "a file from Windows reads the same" {
  source = "layout phone 320\n{box}"
  expect parse("\u{feff}" + source.replace("\n", "\r\n")) == parse(source)
}

test "a heading has a name, a width and known settings" {
  heading = each("", "a", "a 1 gap", "a 1 pad=2", "a 1 gap=1 gap=2")
  expect refusal("layout {heading}\n{box}")
    == "1: expected 'layout NAME WIDTH [gap=N] [margin=N] [max=N]'"
}

test "a layout has one max at most, which isn't under its own width" {
  expect parse("layout a 320 max=320 gap=1\n{box}").layouts[0].max_width == 320
  expect refusal("\nlayout a 320 max=319\n{box}") == "2: layout a starts at 320 px, but has max=319"
  expect refusal("layout a 320 max=400 max=400\n{box}") == "1: a layout can have only one max"
  expect refusal("layout a 320 max=wide\n{box}")
    == "1: 'wide' isn't a number of pixels from 1 to 1,000,000,000"
}

test "mistakes in the file's structure have their lines" {
  expect refusal("") == "1: there are no layouts"
  expect refusal("\n{box}") == "2: a drawing needs a line such as 'layout phone 320' above it"
  expect refusal("Layout a 1") == "1: expected layout, required or optional, not 'Layout'"
  expect refusal("layout a 1\n{box}layout b 2") == "5: layout b has no boxes"
  expect refusal("layout a 1\n{box}layout a 2\n{box}") == "5: there's already a layout named a"
  expect refusal("layout a 1\n{box}layout b 1\n{box}") == "5: layout a already starts at 1 px"
  expect refusal("optional x\nrequired x") == "2: x can't be both required and optional"
}

test "mistakes in lines are found from the top, and before any in a drawing" {
  (space, broken) = ("optional\u{a0}x\n", "layout a 1\n+~\n")
  expect refusal("optional ,\n{space}")
    == "1: ',' isn't a name: use letters and digits, with - or _"
  expect refusal("{space}optional ,") == "1: use a plain space, and not U+00A0"
  expect refusal("{broken}{space}") == "3: use a plain space, and not U+00A0"
}

test "a box that's left open is broken at the drawing's next line, or just below its last" {
  open = "layout a 1\n+~~~~~+\n|a h=1|\n# +~~~~~+\n"
  broken = "at column 1, a box's edge is broken: expected '|', ':' or '+'"
  expect refusal("{open}\n{box}") == "5: {broken}"
  expect refusal(each(open, "{open}layout b 2\n{box}")) == "4: {broken}"
}

test "a file is read as just the layouts, boxes and sizes that were drawn" (seed: u64) {
  var rng = random.new(seed)
  drawn = random_page(edit rng)
  expect parse(drawn.text) == drawn.source
}

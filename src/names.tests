// Tries every character in a name, and draws the odd ones at every place in a label.
import json { Json }
import unicode
import server/scenarios
import ./commands { expect_report }
import ./json_report
import ./mistake { Mistake }
import ./page
import ./text_report
import ./wireframe
import ./words

// The characters that can be in a name, but can't make one by themselves, with their columns.
const connectors: List<(Text, Int)> = [
  ("-", 1),
  ("_", 1),
  ("\u{200c}", 0),
  ("\u{200d}", 0),
  ("\u{b7}", 1),
  ("\u{f0b}", 1),
  ("\u{30fb}", 2),
]

fn is_name(word: Str) -> Bool {
  _ = words.parse_name(word, 1) catch _ { return false }
  true
}

test "a name has letters, marks or numbers of any script, with connectors anywhere among them" {
  for code in 0..=0x10ffff {
    c = Char.of(u32(code)) else continue
    category = unicode.category(c).label
    makes_a_name = category[0] is 'L' | 'N' or category is "Mn" | "Mc"
    expect (code, is_name("{c}")) == (code, makes_a_name)
    expect (code, is_name("a{c}")) == (code, makes_a_name or connectors.any(it => it.0 == "{c}"))
  }
}

test "a size has only the digits 0 to 9" {
  expect words.parse_pixels(each("〇", "٣", "３", "1²", "1\u{200c}0"), 1, 1) fails Mistake { .. }
}

// A file with one box, whose label takes this many columns.
fn file_with(label: Str, columns: Int, side: Str = "|") -> Text {
  edge = "+{"~".repeat(columns)}+"
  "layout phone 320\n{edge}\n{side}{label}{side}\n{edge}\n"
}

data Report is Json { reading_order: List<Text> }

test "a connector takes its own columns anywhere in a name, even against a box's side" {
  (connector, connector_columns) = each(connectors)
  (first, second, columns) = each(("a", "b", 2), ("二", "〇", 4), ("क्", "ष", 2), ("ه", "፩", 2))
  name = each("*{first}{second}", "{first}*{second}", "{first}{second}*", "**{first}{second}")
  count = name.count("*")
  written = name.replace("*", connector)
  width = columns + count * connector_columns
  (side, height) = each(("|", "h=10"), (":", "h>=9"))
  label = each("{written} {height}", "{height} {written}")

  compiled =
    page.compile(wireframe.parse("required {written}\n" + file_with(label, width + 5, side)))
  expect json.decode<Report>(json_report.write(compiled, [])).reading_order == [written]
  expect text_report.write(compiled, [compiled.screen(320)])
    .contains("\n  {written}{" ".repeat(max(3 - width, 0))}  0  0    320")
}

test "names that differ by a joiner are different" {
  names = ["ab", "a\u{200c}b", "a\u{200d}b", "ab\u{200c}", "\u{200c}ab"]
  expect wireframe.parse("optional {names.join(" ")}\n" + file_with("a h=9", 5)).declared.size == 5
}

test "a joiner outside a label is refused" {
  source = file_with("a h=9", 5)
  (mark, joiner) = (each("|\n", "+~", "+\n", "~+"), each("\u{200c}", "\u{200d}"))
  expect wireframe.parse(source.replace_first(mark, mark[..1] + joiner + mark[1..])) fails Mistake {
    ..,
  }
}

test "a joiner straight after a box's left side starts its name" with scenarios {
  source = """
    layout phone 320 gap=8
    +~~~~~~~~~~~~+
    |\u{200c}news h=100  |
    +~~~~~~~~~~~~+
    +~~~~~~~~~~~~+
    |news h=60   |
    +~~~~~~~~~~~~+
    """
  expected = """
    reading order
      1. \u{200c}news
      2. news

    layout phone 320 gap=8 margin=0
      column w>=1 h=168
        box \u{200c}news w>=1 h=100
        box news w>=1 h=60

    screen 375 x 168 (phone)
      box   x    y  width  height
      \u{200c}news  0    0    375     100
      news  0  108    375      60

    """
  expect_report(source, "--width 375", expected)
}

test "a name can have any number, a joiner or a dot in it" with scenarios {
  source = """
    layout phone 320 gap=8
    +~~~~~~~~~~~~~~~~~+
    | 二〇二七 h=100  |
    +~~~~~~~~~~~~~~~~~+
    +~~~~~~~~~~~~~~~~~+
    | تازه\u{200c}ها h=80     |
    +~~~~~~~~~~~~~~~~~+
    +~~~~~~~~~~~~~~~~~+
    | col·lecció h=60 |
    +~~~~~~~~~~~~~~~~~+
    """
  expected = """
    reading order
      1. 二〇二七
      2. تازه\u{200c}ها
      3. col·lecció

    layout phone 320 gap=8 margin=0
      column w>=1 h=256
        box 二〇二七 w>=1 h=100
        box تازه\u{200c}ها w>=1 h=80
        box col·lecció w>=1 h=60

    screen 375 x 256 (phone)
      box         x    y  width  height
      二〇二七    0    0    375     100
      تازه\u{200c}ها      0  108    375      80
      col·lecció  0  196    375      60

    """
  expect_report(source, "--width 375", expected)
}

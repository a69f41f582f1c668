// Tests comments, declarations and spaces. Notes are written all over random files, both sound and
// damaged, to test that they change nothing but the line numbers in messages. Examples follow.
import random
import server/scenarios
import ./commands { expect_refusal, expect_report }
import ./mistake { Mistake }
import ./page
import ./random_pages { random_page }
import ./text_report
import ./wireframe

const pages_per_seed = 5

const comments: List<Text> = [
  "#",
  "# Swap at noon.",
  "#| h=9 |",
  "# +--+ # 天気",
  "# layout x 1",
  "#\u{3000}x",
]

// These ask nothing of any layout.
const declarations: List<Text> = ["optional unused", "optional unused # for now", "required"]

fn one_of(edit rng: random.Rng, choices: [Text]) -> Text { choices[rng.below(choices.size)] }

// All of Unicode's category Zs but the plain space.
const other_spaces: List<Text> = [
  "00A0", "1680", "2000", "2001", "2002", "2003", "2004", "2005",
  "2006", "2007", "2008", "2009", "200A", "202F", "205F", "3000",
]

fn character(code_point: Str) -> Text {
  code = code_point.parse_digits(16) else panic("it's in hexadecimal")
  "{Char.of(u32(code)) else panic("it's a character")}"
}

fn random_indent(edit rng: random.Rng) -> Text {
  List.filled_by(rng.below(4), _ => one_of(edit rng, [" ", "\t"])).join("")
}

fn random_space(edit rng: random.Rng) -> Text {
  var space = random_indent(edit rng)
  for _ in 0..rng.below(3) {
    space += character(one_of(edit rng, other_spaces)) + random_indent(edit rng)
  }

  space
}

// The lines of a file, which may have lost a line or its end, or have a mistyped character.
fn random_lines(edit rng: random.Rng) -> List<Text> {
  var lines = random_page(edit rng).text.lines().map(line => "{line}")
  at = 2 + rng.below(lines.size - 2)  // This is below the first heading.
  match rng.below(6) {
    0 => _ = lines.remove(at)
    1 => lines.truncate(at)
    2 => lines[at] = lines[at].replace_first("=", one_of(edit rng, ["", "=x", ">="]))
    3 => lines[at] = lines[at].replace_first(one_of(edit rng, ["+", "-", "|", ":", " "]), "~")
    else => {}
  }

  lines
}

type Outcome = report(Text) | refused(List<Mistake>)

fn outcome_of(lines: [Text]) -> Outcome {
  source = lines.map(line => line + "\n").join("")
  compiled = page.compile(wireframe.parse(source)) catch e {
    return match e {
      Mistake(found) => :refused([found])
      page.Rejected(rejected) => :refused(rejected.mistakes)
    }
  }

  screens = compiled.versions.map(version => compiled.screen(version.layout.width))
  :report(text_report.write(compiled, screens))
}

// The same mistake, once each of the file's `lines` has moved to its entry in `numbers`.
fn renumbered(mistake: Mistake, lines: [Text], numbers: [Int]) -> Mistake {
  parts = mistake.message.lines().map(part => {
    (before, some(rest)) = part.cut_text("(line ") else return "{part}"
    number = rest.trim_suffix(")").to_int() else panic("a link ends with its line")
    "{before}(line {numbers[number - 1]})"
  })

  // An edge that runs off the end of a drawing is broken just below the drawing's last line.
  at = mistake.line - 1
  runs_off = mistake.message.contains("edge is broken")
    and (at == lines.size or lines[at].starts_with("layout"))
  Mistake {
    line: if runs_off { numbers[at - 1] + 1 } else { numbers[at] },
    message: parts.join("\n"),
  }
}

// Usually none, but at times enough to be taken for a blank.
fn random_notes(edit rng: random.Rng) -> List<Text> {
  count = if rng.below(4) == 0 { 1 + rng.below(4) } else { 0 }
  List.filled_by(count, _ => {
    note = one_of(edit rng, comments + declarations)
    (if comments.has(note) { random_space(edit rng) } else { random_indent(edit rng) }) + note
  })
}

test "comments, idle declarations and trailing space change only line numbers" (seed: u64) {
  var rng = random.new(seed)
  for _ in 0..pages_per_seed {
    plain = random_lines(edit rng)
    var noted = random_notes(edit rng), numbers = List<Int>()
    for line in plain {
      // With a comment on it, an empty line would no longer be one.
      has_comment = not line.is_empty() and rng.below(4) == 0
      comment = if has_comment { one_of(edit rng, comments) } else { "" }
      noted.push(line + random_space(edit rng) + comment)
      numbers.push(noted.size)
      noted.append(random_notes(edit rng))
    }

    var expected = outcome_of(plain)
    if edit expected is :refused(mistakes) {
      mistakes = mistakes.map(mistake => renumbered(mistake, plain, numbers))
    }

    expect outcome_of(noted) == expected
  }
}

test "a tab with any of the drawing after it is refused, at its line in the file" (seed: u64) {
  var rng = random.new(seed)
  var lines = random_page(edit rng).text.lines().map(line => "{line}")
  var at = rng.below(lines.size)
  while lines[at].trim().get(0) is not some('+' | '|' | ':') { at += 1 }
  lines[at].insert(rng.below(lines[at].size), "\t")
  above = lines[..at] + random_notes(edit rng)
  expect outcome_of(above + lines[at..])
    == :refused([Mistake { line: above.size + 1, message: "draw with spaces, and not tabs" }])
}

test "any other space with something after it is refused, by its line and code point" (seed: u64) {
  var rng = random.new(seed)
  lines = random_page(edit rng).text.lines().map(line => "{line}")
  for code_point in other_spaces {
    // The first two lines are a declaration and a heading.
    at = rng.below(if rng.below(3) == 0 { 2 } else { lines.size })
    var line: Text = if lines[at].is_empty() { "+" } else { lines[at] }
    line.insert(rng.below(line.size), character(code_point))
    above = lines[..at] + random_notes(edit rng)
    message = "use a plain space, and not U+{code_point}"
    expect outcome_of(above + [line] + lines[at + 1..])
      == :refused([Mistake { line: above.size + 1, message }])
  }
}

test "a comment between two empty lines makes no blank" with scenarios {
  source = """
    layout desktop 1024 gap=16 margin=24
    +~~~~~~~~~~~~~~~~~~~~+ +------------------+
    | lead h=300         | | rail w=300 h=900 |
    +~~~~~~~~~~~~~~~~~~~~+ +------------------+

    # Swap this at noon.

    +~~~~~~~~~~~~~~~~~~~~+
    | second h=200       |
    +~~~~~~~~~~~~~~~~~~~~+
    """
  expected = """
    reading order
      1. lead
      2. rail
      3. second

    layout desktop 1024 gap=16 margin=24
      row w>=317 h=900
        column w>=1 h=516
          box lead w>=1 h=300
          box second w>=1 h=200
        column w=300 h=900
          box rail w=300 h=900

    screen 1280 x 948 (desktop)
      box       x    y  width  height
      lead     24   24    916     300
      rail    956   24    300     900
      second   24  340    916     200
      row at 24,24: group 916 + gap 16 + group 300 = 1232

    """
  expect_report(source, "--width 1280", expected)
}

test "a declaration between two empty lines makes no blank" with scenarios {
  source = """
    layout desktop 1024 gap=16 margin=24
    +~~~~~~~~~~~~~~~~~~~~+ +------------------+
    | lead h=300         | | rail w=300 h=900 |
    +~~~~~~~~~~~~~~~~~~~~+ +------------------+

    optional second

    +~~~~~~~~~~~~~~~~~~~~+
    | second h=200       |
    +~~~~~~~~~~~~~~~~~~~~+
    """
  expected = """
    reading order
      1. lead
      2. rail
      3. second

    layout desktop 1024 gap=16 margin=24
      row w>=317 h=900
        column w>=1 h=516
          box lead w>=1 h=300
          box second w>=1 h=200
        column w=300 h=900
          box rail w=300 h=900

    screen 1440 x 948 (desktop)
      box        x    y  width  height
      lead      24   24   1076     300
      rail    1116   24    300     900
      second    24  340   1076     200
      row at 24,24: group 1076 + gap 16 + group 300 = 1392

    """
  expect_report(source, "--width 1440", expected)
}

test "a comment can cross a box, and adds nothing to its drawn height" with scenarios {
  source = """
    layout desktop 1024 gap=16 margin=24
    +~~~~~~~~~~~~~~~~~~~~+ +------------------+
    : lead h>=100        : | rail w=300 h=900 |
    # : w>=990           : |                  |
    +~~~~~~~~~~~~~~~~~~~~+ |                  |
        # The second story starts here.
    +~~~~~~~~~~~~~~~~~~~~+ |                  |
    : second h>=100      : |                  |
    +~~~~~~~~~~~~~~~~~~~~+ +------------------+
    """
  expected = """
    reading order
      1. lead
      2. second
      3. rail

    layout desktop 1024 gap=16 margin=24
      row w>=317 h>=900
        column w>=1 h>=216
          box lead w>=1 h>=100 share=3
          box second w>=1 h>=100 share=3
        box rail w=300 h=900

    screen 1280 x 948 (desktop)
      box       x    y  width  height
      lead     24   24    916     442
      second   24  482    916     442
      rail    956   24    300     900
      row at 24,24: group 916 + gap 16 + rail 300 = 1232

    """
  expect_report(source, "--width 1280", expected)
}

test "three empty lines make a blank, though a comment is among them" with scenarios {
  source = """
    layout desktop 1024 gap=16 margin=24
    +~~~~~~~~~~~~~~~~~~~~+ +------------------+
    | lead h=300         | | rail w=300 h=900 |
    +~~~~~~~~~~~~~~~~~~~~+ +------------------+


    # Keep this at the foot of the rail.

    +~~~~~~~~~~~~~~~~~~~~+
    | second h=200       |
    +~~~~~~~~~~~~~~~~~~~~+
    """
  expected = """
    reading order
      1. lead
      2. rail
      3. second

    layout desktop 1024 gap=16 margin=24
      row w>=317 h=900
        column w>=1 h=516
          box lead w>=1 h=300
          blank
          box second w>=1 h=200
        column w=300 h=900
          box rail w=300 h=900

    screen 1280 x 948 (desktop)
      box       x    y  width  height
      lead     24   24    916     300
      rail    956   24    300     900
      second   24  724    916     200
      row at 24,24: group 916 + gap 16 + group 300 = 1232

    """
  expect_report(source, "--width 1280", expected)
}

test "a contradiction's line numbers count comments and declarations" with scenarios {
  source = """
    layout phone 320
    # Weather goes first
    # during a storm.
    +~~~~~~~~~~~~~~+
    | weather h=64 |
    +~~~~~~~~~~~~~~+
    +~~~~~~~~~~~~~~+
    | lead h=240   |
    +~~~~~~~~~~~~~~+
    layout desktop 900
    # As on any day.
    required lead
    +~~~~~~~~~~~~+ +~~~~~~~~~~~~~~+
    | lead h=400 | | weather h=80 |
    +~~~~~~~~~~~~+ +~~~~~~~~~~~~~~+
    """
  expected = """
    stdin:4: the layouts contradict each other on the reading order of weather, lead
      phone has weather above lead (line 4)
      desktop has lead left of weather (line 13)
    """
  expect_refusal(source, expected)
}

test "a mistake below a comment in a box has its line in the file" with scenarios {
  source = """
    layout phone 320
    # The top story
    +~~~~~~~~~~~~+
    | lead       |
    # | h=200      |
    | h=tall     |
    +~~~~~~~~~~~~+
    """
  expect_refusal(source, "stdin:6: 'tall' isn't a number of pixels from 1 to 1,000,000,000")
}

test "a tab can come before a comment, or at the end of a line" with scenarios {
  source = """
    layout phone 320 gap=8
    \t# Top of the page
    +~~~~~~~~~~~~~~+
    | lead h=240   |\t# top story
    +~~~~~~~~~~~~~~+\t
    \t
    +~~~~~~~~~~~~~~+
    | weather h=64 |
    +~~~~~~~~~~~~~~+
    """
  expected = """
    reading order
      1. lead
      2. weather

    layout phone 320 gap=8 margin=0
      column w>=1 h=312
        box lead w>=1 h=240
        box weather w>=1 h=64

    screen 375 x 312 (phone)
      box      x    y  width  height
      lead     0    0    375     240
      weather  0  248    375      64

    """
  expect_report(source, "--width 375", expected)
}

test "any space can come before a comment, or at the end of a line" with scenarios {
  source = """
    \u{3000}# 朝の版
    layout phone 320 gap=8\u{3000}# 幅
    +~~~~~~~~~~~~~~+\u{a0}
    | lead h=240   |\u{3000}\t# Swap this at noon.
    \u{a0}\u{a0}# | w>=480     |
    +~~~~~~~~~~~~~~+
    \u{2003}
    \u{3000}# One empty line is no blank.
    +~~~~~~~~~~~~~~+
    | weather h=64 |
    +~~~~~~~~~~~~~~+
    """
  expected = """
    reading order
      1. lead
      2. weather

    layout phone 320 gap=8 margin=0
      column w>=1 h=312
        box lead w>=1 h=240
        box weather w>=1 h=64

    screen 375 x 312 (phone)
      box      x    y  width  height
      lead     0    0    375     240
      weather  0  248    375      64

    """
  expect_report(source, "--width 375", expected)
}

test "an ideographic space in a box is refused, by its line and its code point" with scenarios {
  source = """
    layout phone 320
    +~~~~~~~~~~~~~+
    | lead\u{3000}h=240 |
    +~~~~~~~~~~~~~+
    """
  expect_refusal(source, "stdin:3: use a plain space, and not U+3000")
}

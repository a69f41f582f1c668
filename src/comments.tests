// Writes notes all over random files, both sound and damaged, to test that a note changes nothing
// but the line numbers in messages.
import random
import ./mistake { Mistake }
import ./page
import ./random_pages { random_page }
import ./text_report
import ./wireframe

const pages_per_seed = 5

const comments: List<Text> = [
  "#",
  "# Swap at noon.",
  "#| h=9 |",
  "# +--+ # 天気",
  "# layout x 1",
  "#\u{3000}x",
]

// These ask nothing of any layout.
const declarations: List<Text> = ["optional unused", "optional unused # for now", "required"]

fn one_of(edit rng: random.Rng, choices: [Text]) -> Text { choices[rng.below(choices.size)] }

// All of Unicode's category Zs but the plain space.
const other_spaces: List<Text> = [
  "00A0", "1680", "2000", "2001", "2002", "2003", "2004", "2005",
  "2006", "2007", "2008", "2009", "200A", "202F", "205F", "3000",
]

fn character(code_point: Str) -> Text {
  code = code_point.parse_digits(16) else panic("it's in hexadecimal")
  "{Char.of(u32(code)) else panic("it's a character")}"
}

fn random_indent(edit rng: random.Rng) -> Text {
  List.filled_by(rng.below(4), _ => one_of(edit rng, [" ", "\t"])).join("")
}

fn random_space(edit rng: random.Rng) -> Text {
  var space = random_indent(edit rng)
  for _ in 0..rng.below(3) {
    space += character(one_of(edit rng, other_spaces)) + random_indent(edit rng)
  }

  space
}

// The lines of a file, which may have lost a line or its end, or have a mistyped character.
fn random_lines(edit rng: random.Rng) -> List<Text> {
  var lines = random_page(edit rng).text.lines().map(line => "{line}")
  at = 2 + rng.below(lines.size - 2)  // This is below the first heading.
  match rng.below(6) {
    0 => _ = lines.remove(at)
    1 => lines.truncate(at)
    2 => lines[at] = lines[at].replace_first("=", one_of(edit rng, ["", "=x", ">="]))
    3 => lines[at] = lines[at].replace_first(one_of(edit rng, ["+", "-", "|", ":", " "]), "~")
    else => {}
  }

  lines
}

type Outcome = report(Text) | refused(List<Mistake>)

fn outcome_of(lines: [Text]) -> Outcome {
  source = lines.map(line => line + "\n").join("")
  compiled = page.compile(wireframe.parse(source)) catch e {
    return match e {
      Mistake(found) => :refused([found])
      page.Rejected(rejected) => :refused(rejected.mistakes)
    }
  }

  screens = compiled.versions.map(version => compiled.screen(version.layout.width))
  :report(text_report.write(compiled, screens))
}

// The same mistake, once each of the file's `lines` has moved to its entry in `numbers`.
fn renumbered(mistake: Mistake, lines: [Text], numbers: [Int]) -> Mistake {
  parts = mistake.message.lines().map(part => {
    (before, some(rest)) = part.cut_text("(line ") else return "{part}"
    number = rest.trim_suffix(")").to_int() else panic("a link ends with its line")
    "{before}(line {numbers[number - 1]})"
  })

  // An edge that runs off the end of a drawing is broken just below the drawing's last line.
  at = mistake.line - 1
  runs_off = mistake.message.contains("edge is broken")
    and (at == lines.size or lines[at].starts_with("layout"))
  Mistake {
    line: if runs_off { numbers[at - 1] + 1 } else { numbers[at] },
    message: parts.join("\n"),
  }
}

// Usually none, but at times enough to be taken for a blank.
fn random_notes(edit rng: random.Rng) -> List<Text> {
  count = if rng.below(4) == 0 { 1 + rng.below(4) } else { 0 }
  List.filled_by(count, _ => {
    note = one_of(edit rng, comments + declarations)
    (if comments.has(note) { random_space(edit rng) } else { random_indent(edit rng) }) + note
  })
}

test "comments, idle declarations and trailing space change only line numbers" (seed: u64) {
  var rng = random.new(seed)
  for _ in 0..pages_per_seed {
    plain = random_lines(edit rng)
    var noted = random_notes(edit rng), numbers = List<Int>()
    for line in plain {
      // With a comment on it, an empty line would no longer be one.
      has_comment = not line.is_empty() and rng.below(4) == 0
      comment = if has_comment { one_of(edit rng, comments) } else { "" }
      noted.push(line + random_space(edit rng) + comment)
      numbers.push(noted.size)
      noted.append(random_notes(edit rng))
    }

    var expected = outcome_of(plain)
    if edit expected is :refused(mistakes) {
      mistakes = mistakes.map(mistake => renumbered(mistake, plain, numbers))
    }

    expect outcome_of(noted) == expected
  }
}

test "a tab with any of the drawing after it is refused, at its line in the file" (seed: u64) {
  var rng = random.new(seed)
  var lines = random_page(edit rng).text.lines().map(line => "{line}")
  var at = rng.below(lines.size)
  while lines[at].trim().get(0) is not some('+' | '|' | ':') { at += 1 }
  lines[at].insert(rng.below(lines[at].size), "\t")
  above = lines[..at] + random_notes(edit rng)
  expect outcome_of(above + lines[at..])
    == :refused([Mistake { line: above.size + 1, message: "draw with spaces, and not tabs" }])
}

test "any other space with something after it is refused, by its line and code point" (seed: u64) {
  var rng = random.new(seed)
  lines = random_page(edit rng).text.lines().map(line => "{line}")
  for code_point in other_spaces {
    // The first two lines are a declaration and a heading.
    at = rng.below(if rng.below(3) == 0 { 2 } else { lines.size })
    var line: Text = if lines[at].is_empty() { "+" } else { lines[at] }
    line.insert(rng.below(line.size), character(code_point))
    above = lines[..at] + random_notes(edit rng)
    message = "use a plain space, and not U+{code_point}"
    expect outcome_of(above + [line] + lines[at + 1..])
      == :refused([Mistake { line: above.size + 1, message }])
  }
}

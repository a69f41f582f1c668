import server/scenarios
import ./commands { expect_refusal }
import ./dimensions { Height, Shape, Sizing, Width }
import ./sketches { numbered, sketched_boxes }

// Writes a blank as _ and an overflow as ?, and leaves out the gaps.
fn shorthand(node: Node) -> Text {
  match node.body {
    :box(box) => box.name
    :group(_, parts) => {
      var texts = List<Text>()
      for part in parts {
        match part.content {
          :node(inner) => texts.push(shorthand(inner))
          :blank(:overflow) => texts.push("?")
          :blank(_) => texts.push("_")
          :gap => {}
        }
      }

      "{node.kind()}({texts.join(" ")})"
    }
  }
}

fn divided(grid: Str) -> Text { shorthand(divide(sketched_boxes(grid), 10)) }

test "rows and columns nest" {
  expect divided("a") == "a"
  expect divided("a/b") == "column(a b)"
  expect divided("abc") == "row(a b c)"
  expect divided("aaa/bbc/dec") == "column(a row(column(b row(d e)) c))"
}

test "a grid is a column of rows" { expect divided("ab/cd") == "column(row(a b) row(c d))" }

test "empty space is kept as blanks" {
  expect divided("aaa/.B./C.D") == "column(a row(_ B _) row(C _ D))"
  expect divided("ab/a.") == "row(a column(b _))"
  expect divided(".../.a.") == "a"
}

test "stories that run past a fixed sidebar stay in one column" {
  expect divided("xx/aB/c./d./yy") == "column(x row(column(a c d) column(B _)) y)"
  expect divided(".a/.b/Cd") == "row(column(_ C) column(a b d))"
}

test "a row is centred in the width that's being divided" {
  expect divided("xyyy/xaaB/x.C.") == "row(x column(y row(a B) row(_ C _)))"
  expect divided("xyyyy/xaaaB/x.C..") == "row(x column(y row(column(a row(_ C _)) column(B _))))"
}

test "rows that have stayed together count as one" {
  // f lines up with c, though not with e, which is just above it.
  expect divided("aacdB/eeee./..f..") == "row(column(row(a c d) e row(_ f _)) column(B _))"

  // Neither of the first two rows is centred, but together they are.
  expect divided(".aa.../..d.C./eeeeeF")
    == "column(row(_ column(a row(_ d)) _ column(_ C) _) row(e F))"
}

test "a centred box ends the stories' column, unless the sidebar is drawn down beside it" {
  expect divided("aaaaB/..C../dddd.") == "column(row(a B) row(_ C _) row(d _))"
  expect divided("aaaaB/..C.B/dddd.") == "row(column(a row(_ C _) d) column(B _))"
}

// The stories a and c are drawn with the same edges, but the rule parts them. See README.md.
test "the same edges aren't enough to keep two stories in one column" {
  expect divided("aB/.D/c.") == "column(row(a B) row(_ D) row(c _))"
  expect divided("BaeFF/.cdd.") == "column(row(B a e F) row(_ c d _))"
}

test "where each row has a sidebar, it's enough that one runs past the other's" {
  expect divided("aaaa..B/..c.D..") == "row(column(a row(_ c _)) column(_ D) _ column(B _))"
}

test "a column that's wholly above or below the one before joins it, if either stretches" {
  expect divided("a.R/.BR") == "row(column(row(a _) row(_ B)) R)"
  expect divided("R.a/RB.") == "row(R column(row(_ a) row(B _)))"
  expect divided("A.R/.BR") == "row(column(A _) column(_ B) R _)"
}

test "columns are taken from the left, and the next is compared with all that has joined" {
  expect divided("a..R/.B.R/..CR") == "row(column(row(a _) row(_ B _) row(_ C)) R)"
  expect divided("a.cR/.b.R") == "row(column(row(a _) row(_ b)) column(c _) R)"
  expect divided("A..R/.B.R/..cR") == "row(column(A _) column(_ row(B _) row(_ c)) R)"
}

test "an unfinished grid keeps its rows" {
  expect divided("ab/c.") == "column(row(a b) row(c _))"
  expect divided("AB/C.") == "column(row(A B _) row(C _) _)"
}

test "a row in which nothing stretches ends with a blank" { expect divided("AB") == "row(A B _)" }

test "a blank needs three empty columns" {
  spaces = " ".repeat(each(0..=3))
  lines = ["+~~~~~+{spaces}+~~~~~+", "|a h=1|{spaces}|b h=1|", "+~~~~~+{spaces}+~~~~~+"]
  expect shorthand(divide(drawing.parse(numbered(lines.join("\n").lines())), 0))
    == if spaces.size == 3 { "row(a _ b)" } else { "row(a b)" }
}

test "a group needs room for its boxes and gaps, and stretches if any box does" {
  expect divide(sketched_boxes("aB/cc"), 10).sizing == Sizing {
    width: Width { least: 130, stretches: true },
    height: Height { rule: :pixels(90), stretches: true },
  }

  expect divide(sketched_boxes("A.B"), 10).sizing.width == Width { least: 210, stretches: false }
}

// Box a can be 300 wide, and b 200.
fn limited(grid: Str) -> Node {
  var boxes = sketched_boxes(grid)
  for edit box in boxes {
    if box.name == "a" { box.sizing.max_width = 300 }
    if box.name == "b" { box.sizing.max_width = 200 }
  }

  divide(boxes, 10)
}

test "a row's maximum is the sum of its parts', and a column's is the largest" {
  expect limited("abC").sizing.max_width == 620
  expect limited("a/b").sizing.max_width == 300
  expect limited("bbb/CDE").sizing.max_width == 320
  expect limited("aC/bC").sizing.max_width == 410
  expect limited(each("ax", "a/x", "a.b", "aaa/.b.", "CD", "C/D")).sizing.max_width is none
}

test "a fixed row counts as its width, even with a drawn blank" {
  expect limited("aaa/.C.").sizing.max_width == 300
}

test "a stretching row ends with a blank only if it has a maximum" {
  expect shorthand(limited("abC")) == "row(a b C _)"
  expect shorthand(limited("ax")) == "row(a x)"
  expect shorthand(limited("a.b")) == "row(a _ b)"
  expect shorthand(limited("a/b")) == "column(a b)"
}

// Boxes a and b are square, and m can be 200 wide.
fn with_squares(grid: Str) -> Text {
  var boxes = sketched_boxes(grid)
  for edit box in boxes {
    if box.name is "a" | "b" {
      box.sizing.height.rule = :shape(Shape { across: 1, down: 1 })
    }

    if box.name == "m" { box.sizing.max_width = 200 }
  }

  shorthand(divide(boxes, 10))
}

test "a blank follows the last twin, unless another part of the row stretches" {
  expect with_squares("SaTbU") == "row(S a T b _ U)"
  expect with_squares("abx") == "row(a b x)"
  expect with_squares("a.b") == "row(a _ b)"
  expect with_squares("a/b") == "column(a b)"
}

test "an overflow follows the last twin if the other stretching parts all have maximums" {
  expect with_squares("abm") == "row(a b ? m)"
  expect with_squares("abmx") == "row(a b m x)"
}

test "only the boxes of a pinwheel are blamed for it" {
  expect divided("xxx/aab/ceb/cdd") fails Interlocked { names: ["a", "b", "c", "e", "d"] }
}

test "a pinwheel is refused, by the names of just its own boxes" with scenarios {
  source = """
    layout desktop 900
    +~~~~~~~~~~~~~~~~~~~~~~~~~+
    | top h=9                 |
    +~~~~~~~~~~~~~~~~~~~~~~~~~+
    +~~~~~~~~~~~~~~~~+ +~~~~~~+
    | a h=9          | | b    |
    +~~~~~~~~~~~~~~~~+ | h=9  |
    +~~~~~~+ +~~~~~~~+ |      |
    | c    | | d h=9 | |      |
    | h=9  | +~~~~~~~+ +~~~~~~+
    |      | +~~~~~~~~~~~~~~~~+
    |      | | e h=9          |
    +~~~~~~+ +~~~~~~~~~~~~~~~~+
    """
  expect_refusal(
    source,
    "stdin:1: layout desktop has boxes that no straight cut can separate: a, b, c, d, e",
  )
}

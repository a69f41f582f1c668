import ./sketches { numbered }

// Parses a drawing of one box.
fn box(label: Str, edge: Str, side: Str) -> DrawnBox {
  border = "+{edge.repeat(label.size)}+"
  middle = "{side}{label}{side}"
  parse(numbered([border, middle, border]))[0]
}

fn refusal(label: Str, edge: Str = "~", side: Str = "|") -> Text {
  _ = box(label, edge, side) catch mistake { return "{mistake.line}: {mistake.message}" }
  "accepted"
}

test "sizes are fixed or minimums" {
  expect box("h=250 advert w=300", "-", "|").sizing == Sizing {
    width: Width { least: 300, stretches: false },
    height: Height { rule: :pixels(250), stretches: false },
  }

  expect box("lead w>=200 h>=90", "~", ":").sizing == Sizing {
    width: Width { least: 200, stretches: true },
    height: Height { rule: :pixels(90), stretches: true },
  }

  expect box("lead h=9", "~", "|").sizing.width == Width { least: 1, stretches: true }
}

test "sizes have to agree with the edges" {
  about_width = "1: a needs '-' edges and w=N, or '~' edges and no fixed width"
  expect refusal(each("a h=9", "a h=9 w>=5"), edge: "-") == about_width
  expect refusal("a h=9 w=5", edge: "~") == about_width

  about_height = "1: a needs '|' sides and h=N, or ':' sides and h>=N"
  expect refusal(each("a", "a h>=9"), side: "|") == about_height
  expect refusal(each("a", "a h=9"), side: ":") == about_height
}

test "a stretching width can have one maximum, which isn't under its minimum" {
  expect box("a w<=640 h=9", "~", "|").sizing == Sizing {
    width: Width { least: 1, stretches: true },
    height: Height { rule: :pixels(9), stretches: false },
    max_width: 640,
  }

  expect refusal(each("a w<=5 w>=5 h=9", "a w<=1 h=9")) == "accepted"
  expect refusal("a w<=4 w>=5 h=9") == "1: a has w<=4, which is under its w>=5"
  expect refusal("a w=5 w<=5 h=9", edge: "-") == "1: a has a fixed width, so it can't have w<=5"
  expect refusal("a w<=5 w<=5 h=9") == "2: a box can have only one maximum width"
  expect refusal("a w<=0 h=9") == "2: '0' isn't a number of pixels from 1 to 1,000,000,000"
  expect refusal("a h<=9")
    == "2: 'h<=9' isn't a size: write w=N, w>=N, w<=N, h=N or h>=N, or a shape such as h=16:9"
}

test "a height can be a shape, which is kept unreduced" {
  expect box("a w=100 h=6:4", "-", "|").sizing == Sizing {
    width: Width { least: 100, stretches: false },
    height: Height { rule: :shape(Shape { across: 6, down: 4 }), stretches: false },
  }

  expect box("a h>=1:10000+96", "~", ":").sizing == Sizing {
    width: Width { least: 1, stretches: true },
    height: Height { rule: :shape(Shape { across: 1, down: 10_000, plus: 96 }), stretches: true },
  }
}

test "a shape has two terms in range" {
  shape = each(
    "16:",
    ":9",
    "0:9",
    "16:0",
    "10001:9",
    "16:10001",
    "16:9:4",
    "1.5:1",
    "16:9-4",
    "4+16:9",
    "+16:9",
    "16:+9",
  )
  expect refusal("a h={shape}")
    == "2: '{shape}' isn't a shape: write 16:9 or 16:9+96, with terms from 1 to 10,000"
}

test "a shape adds an ordinary number of pixels" {
  plus = each("", "0", "-4", "+4", "4+4", "1000000001")
  expect refusal("a h=16:9+{plus}")
    == "2: '{plus}' isn't a number of pixels from 1 to 1,000,000,000"
}

test "a shape is a height like any other" {
  about_height = "1: a needs '|' sides and h=N, or ':' sides and h>=N"
  expect refusal("a h>=16:9", side: "|") == about_height
  expect refusal("a h=16:9", side: ":") == about_height
  expect refusal(each("a h=16:9 h=9", "a h=9 h=16:9")) == "2: a box can have only one height"
  expect refusal("a w>=16:9 h=9") == "2: '16:9' isn't a number of pixels from 1 to 1,000,000,000"
}

test "a label has one name and no unknown words" {
  expect refusal("h=9") == "1: the box at column 1 has no name"
  expect refusal("top story h=9") == "2: a box can have only one name"
  expect refusal("a h=9 h=8") == "2: a box can have only one height"
  expect refusal("a x=9")
    == "2: 'x=9' isn't a size: write w=N, w>=N, w<=N, h=N or h>=N, or a shape such as h=16:9"
  expect refusal("a h=0") == "2: '0' isn't a number of pixels from 1 to 1,000,000,000"
}

test "a name can't be drawn twice" {
  lines = ["+~~~+ +~~~+", "| a | |h=1|", "|h=1| | a |", "+~~~+ +~~~+"]
  expect parse(numbered(lines, 5)) fails Mistake {
    line: 5,
    message: "a is drawn twice in one layout",
  }
}

import ./sketches { numbered }

fn refusal(lines: [Str]) -> Text {
  _ = trace(numbered(lines)) catch mistake { return "{mistake.line}: {mistake.message}" }
  "accepted"
}

test "boxes are found with their places, edges and text" {
  drawing = """
         +---+
    +-~-+: b :
    | a |: c :
    +~~~++---+
    """
  expect trace(numbered(drawing.lines(), 10)) == [
    Outline {
      area: Rect { across: Span { start: 6, end: 11 }, down: Span { start: 1, end: 5 } },
      stretches_across: false,
      stretches_down: true,
      inside: [" b ", " c "],
    },
    Outline {
      area: Rect { across: Span { start: 1, end: 6 }, down: Span { start: 2, end: 5 } },
      stretches_across: true,
      stretches_down: false,
      inside: [" a "],
    },
  ]
}

test "characters take the columns that an editor gives them" {
  expect trace(numbered(["+----+", "|天気|", "|cafe\u{301}|", "+----+"]))[0].inside
    == ["天気", "cafe\u{301}"]
}

test "a joiner after the left side is in the label, and one after the right side breaks it" {
  expect trace(numbered(["+-+", "|a|", "|\u{200d}b|", "+-+"]))[0].inside == ["a", "\u{200d}b"]
  expect refusal(["+-+", "|\u{200d}a|\u{200d}", "+-+"])
    == "2: at column 3, a box's edge is broken: expected '|', ':' or '+'"
}

test "a broken edge is pointed out" {
  expect refusal(["+---+", "| a  |", "+---+"])
    == "2: at column 5, a box's edge is broken: expected '|', ':' or '+'"
  expect refusal(["+---+", "| a |"])
    == "3: at column 1, a box's edge is broken: expected '|', ':' or '+'"
  expect refusal(["+---+", "| a |", "+- -+"])
    == "3: at column 3, a box's edge is broken: expected '-', '~' or '+'"
  expect refusal(["+---+", "| a |", "+-+-+"])
    == "1: at column 1, this box's bottom and right edges don't meet"
}

test "boxes can't cross or share an edge" {
  expect refusal(["+---+", "| +-|-+", "+---+ |", "  +---+"])
    == "2: at column 6, '-' isn't part of a box with four edges of its own"
  expect refusal(["+-+-+", "|a|b|", "+-+-+"])
    == "1: at column 4, '-' isn't part of a box with four edges of its own"
}

test "opposite edges have to agree" {
  expect refusal(each(["+~+", "|a|", "+-+"], ["+-+", "|a:", "+-+"]))
    == "1: at column 1, an edge of this box stretches, but the opposite edge doesn't"
}

expect refusal(["+-+", "+-+"]) == "1: at column 1, this box has no room for a name"
expect refusal(["", "\t+-+"]) == "2: draw with spaces, and not tabs"

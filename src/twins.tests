import server/scenarios
import ./commands { expect_report }
import ./dimensions { Height, Shape, Sizing, Width }
import ./drawing { DrawnBox }
import ./geometry { Rect, Span }
import ./tracks { Track }
import ./tree { Node }

const square = Shape { across: 1, down: 1 }

fn story(weight: Size, least: Size = 1, most: Size? = none, shape: Shape? = none) -> Part {
  sizing = Sizing {
    width: Width { least, stretches: weight > 0 },
    height: Height {
      rule: if shape is some(terms) { :shape(terms) } else { :pixels(10) },
      stretches: false,
    },
    max_width: most,
  }

  side = Span { start: 0, end: 9 }
  box = DrawnBox { name: "story", line: 1, area: Rect { across: side, down: side }, sizing }
  Part { track: Track { least, weight, most }, content: :node(Node.of_box(box)) }
}

fn picture(weight: Size, least: Size = 1, most: Size? = none) -> Part {
  story(weight, least, most, square)
}

fn drawn_blank() -> Part {
  Part { track: Track { least: 0, weight: 5 }, content: :blank(:drawn) }
}

fn rest_blank() -> Part {
  Part { track: Track { least: 0, takes_rest: true }, content: :blank(:rest) }
}

test "twins can have different shapes, and needn't be neighbours" {
  wide = story(5, shape: Shape { across: 16, down: 9 })
  expect find([picture(5), picture(6), story(5), wide]) == [true, false, false, true]
}

test "a twin needs a shape, and the same share and limits as another" {
  other = each(story(5), picture(6), picture(5, least: 2), picture(5, most: 900), drawn_blank())
  expect find([picture(5), other]) == [false, false]
}

test "fixed pictures aren't twins" {
  expect find([picture(0, least: 90), picture(0, least: 90)]) == [false, false]
}

test "each set of twins is as wide as its narrowest" {
  parts = [picture(5), picture(7), picture(5), picture(7), picture(5), rest_blank()]
  expect equalize(parts, [51, 70, 50, 71, 51, 0]) == [50, 70, 50, 70, 50, 3]
}

test "the first stretching part that isn't a twin gets all the freed pixels" {
  first = each(story(5), picture(6), drawn_blank())
  parts = [story(0, least: 90), picture(5), first, picture(5), picture(5), story(5)]
  expect equalize(parts, [90, 50, 60, 51, 51, 50]) == [90, 50, 62, 50, 50, 50]
}

test "a part takes only the pixels that fit under its maximum, and passes the others on" {
  three = List.filled(3, picture(5, most: 99))
  parts = three + [story(5, most: 52), story(5, most: 60), rest_blank()]
  expect equalize(parts, [50, 51, 51, 50, 59, 0]) == [50, 50, 50, 52, 59, 0]
  expect equalize(parts, [50, 51, 51, 51, 59, 0]) == [50, 50, 50, 52, 60, 0]
  expect equalize(parts, [50, 51, 51, 52, 59, 0]) == [50, 50, 50, 52, 60, 1]
}

test "a twin's pixel goes to a box until it's at its maximum, and then to a blank" with scenarios {
  source = """
    layout tablet 600 gap=10
    +~~~~~~~~+ +~~~~~~~~+ +~~~~~~~~+
    | world  | | sport  | | links  |
    | h=1:1  | | h=1:1  | | h=100  |
    |        | |        | | w<=200 |
    +~~~~~~~~+ +~~~~~~~~+ +~~~~~~~~+
    +~~~~~~~~~~~~~~~~~~~~~~~~~~~~~~+
    | footer h=40                  |
    +~~~~~~~~~~~~~~~~~~~~~~~~~~~~~~+
    """
  expected = """
    reading order
      1. world
      2. sport
      3. links
      4. footer

    layout tablet 600 gap=10 margin=0
      column w>=23 h=auto
        row w>=23 h=auto
          box world w>=1 h=1:1 share=11
          box sport w>=1 h=1:1 share=11
          box links w>=1 w<=200 h=100 share=11
        box footer w>=1 h=40

    screen 600 x 243 (tablet)
      box       x    y  width  height
      world     0    0    193     193
      sport   203    0    193     193
      links   406    0    194     100
      footer    0  203    600      40
      row at 0,0: world 193 + gap 10 + sport 193 + gap 10 + links 194 = 600

    screen 800 x 340 (tablet)
      box       x    y  width  height
      world     0    0    290     290
      sport   300    0    290     290
      links   600    0    200     100
      footer    0  300    800      40
      row at 0,0: world 290 + gap 10 + sport 290 + gap 10 + links 200 = 800

    screen 801 x 340 (tablet)
      box       x    y  width  height
      world     0    0    290     290
      sport   300    0    290     290
      links   601    0    200     100
      footer    0  300    801      40
      row at 0,0: world 290 + gap 10 + sport 290 + blank 1 + gap 10 + links 200 = 801

    """
  expect_report(source, "--width 600 --width 800 --width 801", expected)
}

import json
import server/scenarios { run_command }
import ./commands { expect_report, homepage, with_tool }
import ./dimensions { Height, Shape, Sizing, Width }
import ./drawing { DrawnBox }
import ./geometry { Rect, Span }
import ./page
import ./tracks { Track }
import ./tree { Node }
import ./wireframe

const square = Shape { across: 1, down: 1 }

fn story(weight: Size, least: Size = 1, most: Size? = none, shape: Shape? = none) -> Part {
  sizing = Sizing {
    width: Width { least, stretches: weight > 0 },
    height: Height {
      rule: if shape is some(terms) { :shape(terms) } else { :pixels(10) },
      stretches: false,
    },
    max_width: most,
  }

  side = Span { start: 0, end: 9 }
  box = DrawnBox { name: "story", line: 1, area: Rect { across: side, down: side }, sizing }
  Part { track: Track { least, weight, most }, content: :node(Node.of_box(box)) }
}

fn picture(weight: Size, least: Size = 1, most: Size? = none) -> Part {
  story(weight, least, most, square)
}

fn drawn_blank() -> Part {
  Part { track: Track { least: 0, weight: 5 }, content: :blank(:drawn) }
}

fn rest_blank() -> Part {
  Part { track: Track { least: 0, takes_rest: true }, content: :blank(:rest) }
}

test "twins can have different shapes, and needn't be neighbours" {
  wide = story(5, shape: Shape { across: 16, down: 9 })
  expect find([picture(5), picture(6), story(5), wide]) == [true, false, false, true]
}

test "a twin needs a shape, and the same share and limits as another" {
  other = each(story(5), picture(6), picture(5, least: 2), picture(5, most: 900), drawn_blank())
  expect find([picture(5), other]) == [false, false]
}

test "fixed pictures aren't twins" {
  expect find([picture(0, least: 90), picture(0, least: 90)]) == [false, false]
}

test "each set of twins is as wide as its narrowest" {
  parts = [picture(5), picture(7), picture(5), picture(7), picture(5), rest_blank()]
  expect equalize(parts, [51, 70, 50, 71, 51, 0]) == [50, 70, 50, 70, 50, 3]
}

test "the first stretching part that isn't a twin gets all the freed pixels" {
  first = each(story(5), picture(6), drawn_blank())
  parts = [story(0, least: 90), picture(5), first, picture(5), picture(5), story(5)]
  expect equalize(parts, [90, 50, 60, 51, 51, 50]) == [90, 50, 62, 50, 50, 50]
}

test "a part takes only the pixels that fit under its maximum, and passes the others on" {
  three = List.filled(3, picture(5, most: 99))
  parts = three + [story(5, most: 52), story(5, most: 60), rest_blank()]
  expect equalize(parts, [50, 51, 51, 50, 59, 0]) == [50, 50, 50, 52, 59, 0]
  expect equalize(parts, [50, 51, 51, 51, 59, 0]) == [50, 50, 50, 52, 60, 0]
  expect equalize(parts, [50, 51, 51, 52, 59, 0]) == [50, 50, 50, 52, 60, 1]
}

test "a twin's pixel goes to a box until it's at its maximum, and then to a blank" with scenarios {
  source = """
    layout tablet 600 gap=10
    +~~~~~~~~+ +~~~~~~~~+ +~~~~~~~~+
    | world  | | sport  | | links  |
    | h=1:1  | | h=1:1  | | h=100  |
    |        | |        | | w<=200 |
    +~~~~~~~~+ +~~~~~~~~+ +~~~~~~~~+
    +~~~~~~~~~~~~~~~~~~~~~~~~~~~~~~+
    | footer h=40                  |
    +~~~~~~~~~~~~~~~~~~~~~~~~~~~~~~+
    """
  expected = """
    reading order
      1. world
      2. sport
      3. links
      4. footer

    layout tablet 600 gap=10 margin=0
      column w>=23 h=auto
        row w>=23 h=auto
          box world w>=1 h=1:1 share=11
          box sport w>=1 h=1:1 share=11
          box links w>=1 w<=200 h=100 share=11
        box footer w>=1 h=40

    screen 600 x 243 (tablet)
      box       x    y  width  height
      world     0    0    193     193
      sport   203    0    193     193
      links   406    0    194     100
      footer    0  203    600      40
      row at 0,0: world 193 + gap 10 + sport 193 + gap 10 + links 194 = 600

    screen 800 x 340 (tablet)
      box       x    y  width  height
      world     0    0    290     290
      sport   300    0    290     290
      links   600    0    200     100
      footer    0  300    800      40
      row at 0,0: world 290 + gap 10 + sport 290 + gap 10 + links 200 = 800

    screen 801 x 340 (tablet)
      box       x    y  width  height
      world     0    0    290     290
      sport   300    0    290     290
      links   601    0    200     100
      footer    0  300    801      40
      row at 0,0: world 290 + gap 10 + sport 290 + blank 1 + gap 10 + links 200 = 801

    """
  expect_report(source, "--width 600 --width 800 --width 801", expected)
}

test "twins are equal, and a blank after them takes the odd pixel" with scenarios {
  source = """
    layout phone 320 gap=8 margin=8
    +~~~~~~~~+ +~~~~~~~~+
    | world  | | sport  |
    | h=1:1  | | h=1:1  |
    +~~~~~~~~+ +~~~~~~~~+
    """
  expected = """
    reading order
      1. world
      2. sport

    layout phone 320 gap=8 margin=8
      row w>=10 h=auto
        box world w>=1 h=1:1 share=11
        box sport w>=1 h=1:1 share=11

    screen 375 x 191 (phone)
      box      x  y  width  height
      world    8  8    175     175
      sport  191  8    175     175
      row at 8,8: world 175 + gap 8 + sport 175 + blank 1 = 359

    screen 376 x 192 (phone)
      box      x  y  width  height
      world    8  8    176     176
      sport  192  8    176     176
      row at 8,8: world 176 + gap 8 + sport 176 + blank 0 = 360

    """
  expect_report(source, "--width 375 --width 376", expected)
}

test "the pixels that twins free go to the first stretching box that isn't one" with scenarios {
  source = """
    layout desktop 900 gap=10
    +-------+ +~~~~~~~~+ +~~~~~~~~+ +~~~~~~~~+ +~~~~~~~~~~~~~~~~~~~+ +~~~~~~~~+
    | logo  | | a      | | b      | | c      | | lead              | | links  |
    | w=100 | | h=16:9 | | h=16:9 | | h=4:3  | | h=1:1             | | h=90   |
    | h=50  | |        | |        | |        | |                   | |        |
    +-------+ +~~~~~~~~+ +~~~~~~~~+ +~~~~~~~~+ +~~~~~~~~~~~~~~~~~~~+ +~~~~~~~~+
    """
  expected = """
    reading order
      1. logo
      2. a
      3. b
      4. c
      5. lead
      6. links

    layout desktop 900 gap=10 margin=0
      row w>=155 h=auto
        box logo w=100 h=50
        box a w>=1 h=16:9 share=11
        box b w>=1 h=16:9 share=11
        box c w>=1 h=4:3 share=11
        box lead w>=1 h=1:1 share=22
        box links w>=1 h=90 share=11

    screen 1052 x 309 (desktop)
      box      x  y  width  height
      logo     0  0    100      50
      a      110  0    148      84
      b      268  0    148      84
      c      426  0    148     111
      lead   584  0    309     309
      links  903  0    149      90
      row at 0,0: logo 100 + gap 10 + a 148 + gap 10 + b 148 + gap 10 + c 148 + gap 10 + lead 309 + gap 10 + links 149 = 1052

    screen 1054 x 308 (desktop)
      box      x  y  width  height
      logo     0  0    100      50
      a      110  0    149      84
      b      269  0    149      84
      c      428  0    149     112
      lead   587  0    308     308
      links  905  0    149      90
      row at 0,0: logo 100 + gap 10 + a 149 + gap 10 + b 149 + gap 10 + c 149 + gap 10 + lead 308 + gap 10 + links 149 = 1054

    """
  expect_report(source, "--width 1052 --width 1054", expected)
}

test "columns can be twins, and a sidebar on their right stays put" with scenarios {
  source = """
    layout desktop 900 gap=16
    +~~~~~~~~~~~~+ +~~~~~~~~~~~~+ +--------+
    | a h=1:1+40 | | b h=1:1+40 | : rail   :
    +~~~~~~~~~~~~+ +~~~~~~~~~~~~+ : w=300  :
    +~~~~~~~~~~~~+ +~~~~~~~~~~~~+ : h>=100 :
    | c h=60     | | d h=60     | :        :
    +~~~~~~~~~~~~+ +~~~~~~~~~~~~+ +--------+
    """
  expected = """
    reading order
      1. a
      2. b
      3. c
      4. d
      5. rail

    layout desktop 900 gap=16 margin=0
      row w>=334 h>=auto
        column w>=1 h=auto share=15
          box a w>=1 h=1:1+40
          box c w>=1 h=60
        column w>=1 h=auto share=15
          box b w>=1 h=1:1+40
          box d w>=1 h=60
        box rail w=300 h>=100

    screen 1001 x 450 (desktop)
      box     x    y  width  height
      a       0    0    334     374
      b     350    0    334     374
      c       0  390    334      60
      d     350  390    334      60
      rail  701    0    300     450
      row at 0,0: group 334 + gap 16 + group 334 + blank 1 + gap 16 + rail 300 = 1001

    """
  expect_report(source, "--width 1001", expected)
}

test "a drawn blank takes the pixels that twins free" with scenarios {
  source = """
    layout tablet 600 gap=10
    +~~~~~~~~~~~~~~~~~~~~~~~~~~~~~~~~~~~~~+
    | masthead h=60                       |
    +~~~~~~~~~~~~~~~~~~~~~~~~~~~~~~~~~~~~~+
         +~~~~~~~+ +~~~~~~~+ +~~~~~~~+
         | a     | | b     | | c     |
         | h=2:3 | | h=2:3 | | h=2:3 |
         +~~~~~~~+ +~~~~~~~+ +~~~~~~~+
    """
  expected = """
    reading order
      1. masthead
      2. a
      3. b
      4. c

    layout tablet 600 gap=10 margin=0
      column w>=23 h=auto
        box masthead w>=1 h=60
        row w>=23 h=auto
          blank share=5
          box a w>=1 h=2:3 share=10
          box b w>=1 h=2:3 share=10
          box c w>=1 h=2:3 share=10
          blank share=5

    screen 768 x 346 (tablet)
      box         x   y  width  height
      masthead    0   0    768      60
      a          98  70    184     276
      b         292  70    184     276
      c         486  70    184     276
      row at 0,70: blank 98 + a 184 + gap 10 + b 184 + gap 10 + c 184 + blank 98 = 768

    """
  expect_report(source, "--width 768", expected)
}

test "two sets of twins use the blank that ends a row with a maximum" with scenarios {
  source = """
    layout desktop 800 gap=10
    +~~~~~~~~+ +~~~~~~~~~~~~~+ +~~~~~~~~+ +~~~~~~~~~~~~~+
    | a      | | b           | | c      | | d           |
    | h=1:1  | | h=16:9      | | h=1:1  | | h=16:9      |
    | w<=300 | | w<=400      | | w<=300 | | w<=400      |
    +~~~~~~~~+ +~~~~~~~~~~~~~+ +~~~~~~~~+ +~~~~~~~~~~~~~+
    """
  expected = """
    reading order
      1. a
      2. b
      3. c
      4. d

    layout desktop 800 gap=10 margin=0
      row w>=34 w<=1430 h=auto
        box a w>=1 w<=300 h=1:1 share=11
        box b w>=1 w<=400 h=16:9 share=16
        box c w>=1 w<=300 h=1:1 share=11
        box d w>=1 w<=400 h=16:9 share=16

    screen 1001 x 195 (desktop)
      box    x  y  width  height
      a      0  0    195     195
      b    205  0    290     164
      c    505  0    195     195
      d    710  0    290     164
      row at 0,0: a 195 + gap 10 + b 290 + gap 10 + c 195 + gap 10 + d 290 + blank 1 = 1001

    screen 1600 x 300 (desktop)
      box     x  y  width  height
      a       0  0    300     300
      b     310  0    400     225
      c     720  0    300     300
      d    1030  0    400     225
      row at 0,0: a 300 + gap 10 + b 400 + gap 10 + c 300 + gap 10 + d 400 + blank 170 = 1600

    """
  expect_report(source, "--width 1001 --width 1600", expected)
}

test "boxes with different minimums, or with no shapes, aren't twins" with scenarios {
  source = """
    layout phone 320 gap=8 margin=8
    +~~~~~~~~+ +~~~~~~~~+
    | world  | | sport  |
    | h=1:1  | | h=1:1  |
    | w>=100 | |        |
    +~~~~~~~~+ +~~~~~~~~+
    +~~~~~~~~+ +~~~~~~~~+
    | radio  | | tv     |
    | h=40   | | h=40   |
    +~~~~~~~~+ +~~~~~~~~+
    """
  expected = """
    reading order
      1. world
      2. sport
      3. radio
      4. tv

    layout phone 320 gap=8 margin=8
      column w>=109 h=auto
        row w>=109 h=auto
          box world w>=100 h=1:1 share=11
          box sport w>=1 h=1:1 share=11
        row w>=10 h=40
          box radio w>=1 h=40 share=11
          box tv w>=1 h=40 share=11

    screen 375 x 240 (phone)
      box      x    y  width  height
      world    8    8    175     175
      sport  191    8    176     176
      radio    8  192    175      40
      tv     191  192    176      40
      row at 8,8: world 175 + gap 8 + sport 176 = 359
      row at 8,192: radio 175 + gap 8 + tv 176 = 359

    """
  expect_report(source, "--width 375", expected)
}

test "--json describes the blank after twins, which has no share" with scenarios {
  source = """
    layout phone 320 gap=8 margin=8
    +~~~~~~~~+ +~~~~~~~~+
    | world  | | sport  |
    | h=1:1  | | h=1:1  |
    +~~~~~~~~+ +~~~~~~~~+
    """
  expected = [
    `{"reading_order":["world","sport"],`,
    `"layouts":[{"name":"phone","width":320,"gap":8,"margin":8,`,
    `"root":{"kind":"row","min_width":10,"height":null,"parts":[`,
    `{"kind":"box","name":"world","min_width":1,`,
    `"height":{"across":1,"down":1,"plus":0},"share":11},`,
    `{"kind":"gap","size":8},`,
    `{"kind":"box","name":"sport","min_width":1,`,
    `"height":{"across":1,"down":1,"plus":0},"share":11},`,
    `{"kind":"blank"}]}}],`,
    `"screens":[{"width":375,"height":191,"layout":"phone","boxes":[`,
    `{"name":"world","x":8,"y":8,"width":175,"height":175},`,
    `{"name":"sport","x":191,"y":8,"width":175,"height":175}],`,
    `"rows":[{"x":8,"y":8,"width":359,"height":175,"parts":[`,
    `{"kind":"box","name":"world","width":175},`,
    `{"kind":"gap","width":8},`,
    `{"kind":"box","name":"sport","width":175},`,
    `{"kind":"blank","width":1}]}]}]}`,
  ]
  expect_report(source, "--width 375 --json", json.pretty(expected.join("")) + "\n")
}

test "a box at its maximum leaves a twin's pixel to a blank that's listed only then"
    with scenarios {
  with_tool(() => {
    lines = run_command("home -w 800 -w 1000 -w 1001").stdout.lines()
    expect lines.filter_map(line => line.cut_text(": world ").1) == [
      "248 + gap 12 + sport 248 + gap 12 + most-read 248 = 768",
      "332 + gap 12 + sport 332 + gap 12 + most-read 280 = 968",
      "332 + gap 12 + sport 332 + blank 1 + gap 12 + most-read 280 = 969",
    ]
  })
}

test "the example's two pictures are the same size on every screen" {
  compiled = page.compile(wireframe.parse(homepage))
  for width in 320..=1280 {
    sizes = compiled.screen(width).placement.boxes
      .filter(box => box.drawn.name is "world" | "sport")
      .map(box => (box.area.across.length(), box.area.down.length()))
    expect sizes[0] == sizes[1]
  }
}

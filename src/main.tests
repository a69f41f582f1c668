// These tests run the real main on a simulated machine.
import json
import server/scenarios { CommandResult, run_command, write_file }
import ./commands { expect_report, homepage, with_tool }

const small = """
  layout wide 600 gap=10 margin=5
  +~~~~~~~~~~~~+ +-------------+
  | lead h=200 | : weather     :
  | w>=100     | : w=150 h>=80 :
  +~~~~~~~~~~~~+ +-------------+
      +--------------------+
      | advert w=301 h=50  |
      +--------------------+
  """

test "it writes the order, the layout and the rectangles" with scenarios {
  expected = """
    reading order
      1. lead
      2. weather
      3. advert

    layout wide 600 gap=10 margin=5
      column w>=301 h>=260
        row w>=260 h>=200
          box lead w>=100 h=200
          box weather w=150 h>=80
        row w=301 h=50
          blank share=4
          box advert w=301 h=50
          blank share=4

    screen 800 x 270 (wide)
      box        x    y  width  height
      lead       5    5    630     200
      weather  645    5    150     200
      advert   249  215    301      50
      row at 5,5: lead 630 + gap 10 + weather 150 = 790
      row at 5,215: blank 244 + advert 301 + blank 245 = 790

    """
  with_tool(() => {
    write_file("small", small)
    expect run_command("small --width 800") == CommandResult { stdout: expected }
    expect run_command("- -w 800", input: small) == CommandResult { stdout: expected }
  })
}

test "--json writes the same as JSON" with scenarios {
  expected = [
    `{"reading_order":["lead","weather","advert"],`,
    `"layouts":[{"name":"wide","width":600,"gap":10,"margin":5,`,
    `"root":{"kind":"column","min_width":301,"min_height":260,"parts":[`,
    `{"kind":"row","min_width":260,"min_height":200,"parts":[`,
    `{"kind":"box","name":"lead","min_width":100,"height":200,"share":15},`,
    `{"kind":"gap","size":10},`,
    `{"kind":"box","name":"weather","width":150,"min_height":80}],"share":4},`,
    `{"kind":"gap","size":10},`,
    `{"kind":"row","width":301,"height":50,"parts":[`,
    `{"kind":"blank","share":4},`,
    `{"kind":"box","name":"advert","width":301,"height":50},`,
    `{"kind":"blank","share":4}]}]}}],`,
    `"screens":[{"width":800,"height":270,"layout":"wide","boxes":[`,
    `{"name":"lead","x":5,"y":5,"width":630,"height":200},`,
    `{"name":"weather","x":645,"y":5,"width":150,"height":200},`,
    `{"name":"advert","x":249,"y":215,"width":301,"height":50}],`,
    `"rows":[{"x":5,"y":5,"width":790,"height":200,"parts":[`,
    `{"kind":"box","name":"lead","width":630},`,
    `{"kind":"gap","width":10},`,
    `{"kind":"box","name":"weather","width":150}]},`,
    `{"x":5,"y":215,"width":790,"height":50,"parts":[`,
    `{"kind":"blank","width":244},`,
    `{"kind":"box","name":"advert","width":301},`,
    `{"kind":"blank","width":245}]}]}]}`,
  ]
  with_tool(() => {
    write_file("small", small)
    expect run_command("small -w 800 --json")
      == CommandResult { stdout: json.pretty(expected.join("")) + "\n" }
  })
}

test "each width that's asked for gets its own layout" with scenarios {
  with_tool(() => {
    lines = run_command("home -w 1280 -w 375 -w 800").stdout.lines()
    expect lines.filter(line => line.starts_with("screen"))
      == ["screen 1280 x 1348 (desktop)", "screen 375 x 841 (phone)", "screen 800 x 808 (tablet)"]
  })
}

test "a mistake in the wireframe exits with 1, and writes no layout" with scenarios {
  with_tool(() => {
    swapped = homepage.replace("| world  | | sport  |", "| sport  | | world  |")
    expect run_command("-", input: swapped) == CommandResult {
      exit_code: 1,
      stderr: """
        stdin:16: the layouts contradict each other on the reading order of sport, world
          phone has sport left of world (line 16)
          tablet has world left of sport (line 33)

        """,
    }

    expect run_command("-", input: homepage.replace("search advert", "search")) == CommandResult {
      exit_code: 1,
      stderr: "stdin:5: layout phone is missing the required box advert\n",
    }

    expect run_command("-", input: "")
      == CommandResult { exit_code: 1, stderr: "stdin:1: there are no layouts\n" }
    expect run_command("home -w 800 -w 255") == CommandResult {
      exit_code: 1,
      stderr: "home: layout phone needs 256 px, but the screen has 255\n",
    }
  })
}

test "a wrong command line or an unreadable file exits with 2" with scenarios {
  with_tool(() => {
    for arguments in ["", "home -w 0", "home -w wide", "home -w 1000000001"] {
      expect run_command(arguments).exit_code == 2
    }

    expect run_command("x")
      == CommandResult { exit_code: 2, stderr: "wireframe: \"x\": no such file or folder\n" }
    write_file("binary", [0xff])
    expect run_command("binary")
      == CommandResult { exit_code: 2, stderr: "wireframe: binary isn't UTF-8 text\n" }
  })
}

test "a damaged wireframe is laid out or refused, and never panics" (edits: [(u16, u8); 2]) {
  marks = ["", " ", "+", "-", "~", "|", ":", "\n", "#", "=", "<", "9", "w", "天", "\u{301}"]
  var characters = homepage.char_list().map(c => "{c}")
  for (position, mark) in edits {
    characters[Int(position) % characters.size] = marks[Int(mark) % marks.size]
  }

  compiled = page.compile(wireframe.parse(characters.join(""))) catch _ { return }
  screens = compiled.versions.map(version => compiled.screen(version.layout.width))
  expect text_report.write(compiled, screens).count("\nscreen ") == screens.size
}

test "twins are equal, and a blank after them takes the odd pixel" with scenarios {
  source = """
    layout phone 320 gap=8 margin=8
    +~~~~~~~~+ +~~~~~~~~+
    | world  | | sport  |
    | h=1:1  | | h=1:1  |
    +~~~~~~~~+ +~~~~~~~~+
    """
  expected = """
    reading order
      1. world
      2. sport

    layout phone 320 gap=8 margin=8
      row w>=10 h=auto
        box world w>=1 h=1:1 share=11
        box sport w>=1 h=1:1 share=11

    screen 375 x 191 (phone)
      box      x  y  width  height
      world    8  8    175     175
      sport  191  8    175     175
      row at 8,8: world 175 + gap 8 + sport 175 + blank 1 = 359

    screen 376 x 192 (phone)
      box      x  y  width  height
      world    8  8    176     176
      sport  192  8    176     176
      row at 8,8: world 176 + gap 8 + sport 176 + blank 0 = 360

    """
  expect_report(source, "--width 375 --width 376", expected)
}

test "the pixels that twins free go to the first stretching box that isn't one" with scenarios {
  source = """
    layout desktop 900 gap=10
    +-------+ +~~~~~~~~+ +~~~~~~~~+ +~~~~~~~~+ +~~~~~~~~~~~~~~~~~~~+ +~~~~~~~~+
    | logo  | | a      | | b      | | c      | | lead              | | links  |
    | w=100 | | h=16:9 | | h=16:9 | | h=4:3  | | h=1:1             | | h=90   |
    | h=50  | |        | |        | |        | |                   | |        |
    +-------+ +~~~~~~~~+ +~~~~~~~~+ +~~~~~~~~+ +~~~~~~~~~~~~~~~~~~~+ +~~~~~~~~+
    """
  expected = """
    reading order
      1. logo
      2. a
      3. b
      4. c
      5. lead
      6. links

    layout desktop 900 gap=10 margin=0
      row w>=155 h=auto
        box logo w=100 h=50
        box a w>=1 h=16:9 share=11
        box b w>=1 h=16:9 share=11
        box c w>=1 h=4:3 share=11
        box lead w>=1 h=1:1 share=22
        box links w>=1 h=90 share=11

    screen 1052 x 309 (desktop)
      box      x  y  width  height
      logo     0  0    100      50
      a      110  0    148      84
      b      268  0    148      84
      c      426  0    148     111
      lead   584  0    309     309
      links  903  0    149      90
      row at 0,0: logo 100 + gap 10 + a 148 + gap 10 + b 148 + gap 10 + c 148 + gap 10 + lead 309 + gap 10 + links 149 = 1052

    screen 1054 x 308 (desktop)
      box      x  y  width  height
      logo     0  0    100      50
      a      110  0    149      84
      b      269  0    149      84
      c      428  0    149     112
      lead   587  0    308     308
      links  905  0    149      90
      row at 0,0: logo 100 + gap 10 + a 149 + gap 10 + b 149 + gap 10 + c 149 + gap 10 + lead 308 + gap 10 + links 149 = 1054

    """
  expect_report(source, "--width 1052 --width 1054", expected)
}

test "columns can be twins, and a sidebar on their right stays put" with scenarios {
  source = """
    layout desktop 900 gap=16
    +~~~~~~~~~~~~+ +~~~~~~~~~~~~+ +--------+
    | a h=1:1+40 | | b h=1:1+40 | : rail   :
    +~~~~~~~~~~~~+ +~~~~~~~~~~~~+ : w=300  :
    +~~~~~~~~~~~~+ +~~~~~~~~~~~~+ : h>=100 :
    | c h=60     | | d h=60     | :        :
    +~~~~~~~~~~~~+ +~~~~~~~~~~~~+ +--------+
    """
  expected = """
    reading order
      1. a
      2. b
      3. c
      4. d
      5. rail

    layout desktop 900 gap=16 margin=0
      row w>=334 h>=auto
        column w>=1 h=auto share=15
          box a w>=1 h=1:1+40
          box c w>=1 h=60
        column w>=1 h=auto share=15
          box b w>=1 h=1:1+40
          box d w>=1 h=60
        box rail w=300 h>=100

    screen 1001 x 450 (desktop)
      box     x    y  width  height
      a       0    0    334     374
      b     350    0    334     374
      c       0  390    334      60
      d     350  390    334      60
      rail  701    0    300     450
      row at 0,0: group 334 + gap 16 + group 334 + blank 1 + gap 16 + rail 300 = 1001

    """
  expect_report(source, "--width 1001", expected)
}

test "a drawn blank takes the pixels that twins free" with scenarios {
  source = """
    layout tablet 600 gap=10
    +~~~~~~~~~~~~~~~~~~~~~~~~~~~~~~~~~~~~~+
    | masthead h=60                       |
    +~~~~~~~~~~~~~~~~~~~~~~~~~~~~~~~~~~~~~+
         +~~~~~~~+ +~~~~~~~+ +~~~~~~~+
         | a     | | b     | | c     |
         | h=2:3 | | h=2:3 | | h=2:3 |
         +~~~~~~~+ +~~~~~~~+ +~~~~~~~+
    """
  expected = """
    reading order
      1. masthead
      2. a
      3. b
      4. c

    layout tablet 600 gap=10 margin=0
      column w>=23 h=auto
        box masthead w>=1 h=60
        row w>=23 h=auto
          blank share=5
          box a w>=1 h=2:3 share=10
          box b w>=1 h=2:3 share=10
          box c w>=1 h=2:3 share=10
          blank share=5

    screen 768 x 346 (tablet)
      box         x   y  width  height
      masthead    0   0    768      60
      a          98  70    184     276
      b         292  70    184     276
      c         486  70    184     276
      row at 0,70: blank 98 + a 184 + gap 10 + b 184 + gap 10 + c 184 + blank 98 = 768

    """
  expect_report(source, "--width 768", expected)
}

test "two sets of twins use the blank that ends a row with a maximum" with scenarios {
  source = """
    layout desktop 800 gap=10
    +~~~~~~~~+ +~~~~~~~~~~~~~+ +~~~~~~~~+ +~~~~~~~~~~~~~+
    | a      | | b           | | c      | | d           |
    | h=1:1  | | h=16:9      | | h=1:1  | | h=16:9      |
    | w<=300 | | w<=400      | | w<=300 | | w<=400      |
    +~~~~~~~~+ +~~~~~~~~~~~~~+ +~~~~~~~~+ +~~~~~~~~~~~~~+
    """
  expected = """
    reading order
      1. a
      2. b
      3. c
      4. d

    layout desktop 800 gap=10 margin=0
      row w>=34 w<=1430 h=auto
        box a w>=1 w<=300 h=1:1 share=11
        box b w>=1 w<=400 h=16:9 share=16
        box c w>=1 w<=300 h=1:1 share=11
        box d w>=1 w<=400 h=16:9 share=16

    screen 1001 x 195 (desktop)
      box    x  y  width  height
      a      0  0    195     195
      b    205  0    290     164
      c    505  0    195     195
      d    710  0    290     164
      row at 0,0: a 195 + gap 10 + b 290 + gap 10 + c 195 + gap 10 + d 290 + blank 1 = 1001

    screen 1600 x 300 (desktop)
      box     x  y  width  height
      a       0  0    300     300
      b     310  0    400     225
      c     720  0    300     300
      d    1030  0    400     225
      row at 0,0: a 300 + gap 10 + b 400 + gap 10 + c 300 + gap 10 + d 400 + blank 170 = 1600

    """
  expect_report(source, "--width 1001 --width 1600", expected)
}

test "boxes with different minimums, or with no shapes, aren't twins" with scenarios {
  source = """
    layout phone 320 gap=8 margin=8
    +~~~~~~~~+ +~~~~~~~~+
    | world  | | sport  |
    | h=1:1  | | h=1:1  |
    | w>=100 | |        |
    +~~~~~~~~+ +~~~~~~~~+
    +~~~~~~~~+ +~~~~~~~~+
    | radio  | | tv     |
    | h=40   | | h=40   |
    +~~~~~~~~+ +~~~~~~~~+
    """
  expected = """
    reading order
      1. world
      2. sport
      3. radio
      4. tv

    layout phone 320 gap=8 margin=8
      column w>=109 h=auto
        row w>=109 h=auto
          box world w>=100 h=1:1 share=11
          box sport w>=1 h=1:1 share=11
        row w>=10 h=40
          box radio w>=1 h=40 share=11
          box tv w>=1 h=40 share=11

    screen 375 x 240 (phone)
      box      x    y  width  height
      world    8    8    175     175
      sport  191    8    176     176
      radio    8  192    175      40
      tv     191  192    176      40
      row at 8,8: world 175 + gap 8 + sport 176 = 359
      row at 8,192: radio 175 + gap 8 + tv 176 = 359

    """
  expect_report(source, "--width 375", expected)
}

test "--json describes the blank after twins, which has no share" with scenarios {
  source = """
    layout phone 320 gap=8 margin=8
    +~~~~~~~~+ +~~~~~~~~+
    | world  | | sport  |
    | h=1:1  | | h=1:1  |
    +~~~~~~~~+ +~~~~~~~~+
    """
  expected = [
    `{"reading_order":["world","sport"],`,
    `"layouts":[{"name":"phone","width":320,"gap":8,"margin":8,`,
    `"root":{"kind":"row","min_width":10,"height":null,"parts":[`,
    `{"kind":"box","name":"world","min_width":1,`,
    `"height":{"across":1,"down":1,"plus":0},"share":11},`,
    `{"kind":"gap","size":8},`,
    `{"kind":"box","name":"sport","min_width":1,`,
    `"height":{"across":1,"down":1,"plus":0},"share":11},`,
    `{"kind":"blank"}]}}],`,
    `"screens":[{"width":375,"height":191,"layout":"phone","boxes":[`,
    `{"name":"world","x":8,"y":8,"width":175,"height":175},`,
    `{"name":"sport","x":191,"y":8,"width":175,"height":175}],`,
    `"rows":[{"x":8,"y":8,"width":359,"height":175,"parts":[`,
    `{"kind":"box","name":"world","width":175},`,
    `{"kind":"gap","width":8},`,
    `{"kind":"box","name":"sport","width":175},`,
    `{"kind":"blank","width":1}]}]}]}`,
  ]
  expect_report(source, "--width 375 --json", json.pretty(expected.join("")) + "\n")
}

test "a box at its maximum leaves a twin's pixel to a blank that's listed only then"
    with scenarios {
  with_tool(() => {
    lines = run_command("home -w 800 -w 1000 -w 1001").stdout.lines()
    expect lines.filter_map(line => line.cut_text(": world ").1) == [
      "248 + gap 12 + sport 248 + gap 12 + most-read 248 = 768",
      "332 + gap 12 + sport 332 + gap 12 + most-read 280 = 968",
      "332 + gap 12 + sport 332 + blank 1 + gap 12 + most-read 280 = 969",
    ]
  })
}

test "the example's two pictures are the same size on every screen" {
  compiled = page.compile(wireframe.parse(homepage))
  for width in 320..=1280 {
    sizes = compiled.screen(width).placement.boxes
      .filter(box => box.drawn.name is "world" | "sport")
      .map(box => (box.area.across.length(), box.area.down.length()))
    expect sizes[0] == sizes[1]
  }
}

// Tests the command line: its options, its input and its exit codes. Each subject of a wireframe
// has its cases in the file of its name, such as comments.tests or twins.tests.
import json
import server/scenarios { CommandResult, run_command, write_file }
import ./commands { homepage, with_tool }

const first_page: Str = embed "../examples/first.wire"
const readme: Str = embed "../README.md"

const small = """
  layout wide 600 gap=10 margin=5
  +~~~~~~~~~~~~+ +-------------+
  | lead h=200 | : weather     :
  | w>=100     | : w=150 h>=80 :
  +~~~~~~~~~~~~+ +-------------+
      +--------------------+
      | advert w=301 h=50  |
      +--------------------+
  """

test "it writes the order, the layout and the rectangles" with scenarios {
  expected = """
    reading order
      1. lead
      2. weather
      3. advert

    layout wide 600 gap=10 margin=5
      column w>=301 h>=260
        row w>=260 h>=200
          box lead w>=100 h=200
          box weather w=150 h>=80
        row w=301 h=50
          blank share=4
          box advert w=301 h=50
          blank share=4

    screen 800 x 270 (wide)
      box        x    y  width  height
      lead       5    5    630     200
      weather  645    5    150     200
      advert   249  215    301      50
      row at 5,5: lead 630 + gap 10 + weather 150 = 790
      row at 5,215: blank 244 + advert 301 + blank 245 = 790

    """
  with_tool(() => {
    write_file("small", small)
    expect run_command("small --width 800") == CommandResult { stdout: expected }
    expect run_command("- -w 800", input: small) == CommandResult { stdout: expected }
  })
}

test "--json writes the same as JSON" with scenarios {
  expected = [
    `{"reading_order":["lead","weather","advert"],`,
    `"layouts":[{"name":"wide","width":600,"gap":10,"margin":5,`,
    `"root":{"kind":"column","min_width":301,"min_height":260,"parts":[`,
    `{"kind":"row","min_width":260,"min_height":200,"parts":[`,
    `{"kind":"box","name":"lead","min_width":100,"height":200,"share":15},`,
    `{"kind":"gap","size":10},`,
    `{"kind":"box","name":"weather","width":150,"min_height":80}],"share":4},`,
    `{"kind":"gap","size":10},`,
    `{"kind":"row","width":301,"height":50,"parts":[`,
    `{"kind":"blank","share":4},`,
    `{"kind":"box","name":"advert","width":301,"height":50},`,
    `{"kind":"blank","share":4}]}]}}],`,
    `"screens":[{"width":800,"height":270,"layout":"wide","boxes":[`,
    `{"name":"lead","x":5,"y":5,"width":630,"height":200},`,
    `{"name":"weather","x":645,"y":5,"width":150,"height":200},`,
    `{"name":"advert","x":249,"y":215,"width":301,"height":50}],`,
    `"rows":[{"x":5,"y":5,"width":790,"height":200,"parts":[`,
    `{"kind":"box","name":"lead","width":630},`,
    `{"kind":"gap","width":10},`,
    `{"kind":"box","name":"weather","width":150}]},`,
    `{"x":5,"y":215,"width":790,"height":50,"parts":[`,
    `{"kind":"blank","width":244},`,
    `{"kind":"box","name":"advert","width":301},`,
    `{"kind":"blank","width":245}]}]}]}`,
  ]
  with_tool(() => {
    write_file("small", small)
    expect run_command("small -w 800 --json")
      == CommandResult { stdout: json.pretty(expected.join("")) + "\n" }
  })
}

// The text as README.md shows it, as a whole block.
fn indented(text: Str) -> Text {
  lines = text.lines().map(line => if line.is_empty() { "" } else { "    {line}" })
  ":\n\n{lines.join("\n")}\n\n"
}

test "README.md's first page runs as it's shown" with scenarios {
  with_tool(() => {
    expect readme.contains(indented(first_page))
    expect readme.contains(indented(run_command("- --width 1200", input: first_page).stdout))
  })
}

test "each width that's asked for gets its own layout" with scenarios {
  with_tool(() => {
    lines = run_command("home -w 1280 -w 375 -w 800").stdout.lines()
    expect lines.filter(line => line.starts_with("screen"))
      == ["screen 1280 x 1348 (desktop)", "screen 375 x 841 (phone)", "screen 800 x 808 (tablet)"]
  })
}

test "a mistake in the wireframe exits with 1, and writes no layout" with scenarios {
  with_tool(() => {
    swapped = homepage.replace("| world  | | sport  |", "| sport  | | world  |")
    expect run_command("-", input: swapped) == CommandResult {
      exit_code: 1,
      stderr: """
        stdin:16: the layouts contradict each other on the reading order of sport, world
          phone has sport left of world (line 16)
          tablet has world left of sport (line 33)

        """,
    }

    expect run_command("-", input: homepage.replace("search advert", "search")) == CommandResult {
      exit_code: 1,
      stderr: "stdin:5: layout phone is missing the required box advert\n",
    }

    expect run_command("-", input: "")
      == CommandResult { exit_code: 1, stderr: "stdin:1: there are no layouts\n" }
    expect run_command("home -w 800 -w 255") == CommandResult {
      exit_code: 1,
      stderr: "home: layout phone needs 256 px, but the screen has 255\n",
    }
  })
}

test "a wrong command line or an unreadable file exits with 2" with scenarios {
  with_tool(() => {
    for arguments in ["", "home -w 0", "home -w wide", "home -w 1000000001"] {
      expect run_command(arguments).exit_code == 2
    }

    expect run_command("x")
      == CommandResult { exit_code: 2, stderr: "wireframe: \"x\": no such file or folder\n" }
    write_file("binary", [0xff])
    expect run_command("binary")
      == CommandResult { exit_code: 2, stderr: "wireframe: binary isn't UTF-8 text\n" }
  })
}

test "a damaged wireframe is laid out or refused, and never panics" (edits: [(u16, u8); 2]) {
  marks = ["", " ", "+", "-", "~", "|", ":", "\n", "#", "=", "<", "9", "w", "天", "\u{301}"]
  var characters = homepage.char_list().map(c => "{c}")
  for (position, mark) in edits {
    characters[Int(position) % characters.size] = marks[Int(mark) % marks.size]
  }

  compiled = page.compile(wireframe.parse(characters.join(""))) catch _ { return }
  screens = compiled.versions.map(version => compiled.screen(version.layout.width))
  expect text_report.write(compiled, screens).count("\nscreen ") == screens.size
}

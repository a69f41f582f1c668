import server/scenarios
import ./commands { expect_report }
import ./sketches { sketch }

fn compiled(phone: Str, desktop: Str) -> Page {
  compile(wireframe.parse("layout phone 320\n{sketch(phone)}layout desktop 900\n{sketch(desktop)}"))
}

fn mistakes_in(phone: Str, desktop: Str) -> List<Text> {
  _ = compiled(phone, desktop) catch Rejected(rejected) {
    return rejected.mistakes.map(mistake => "{mistake.line}: {mistake.message}")
  }

  []
}

test "a layout serves from its own width up to the next one's" {
  page = compiled("A/b", "Ab")
  expect page.reading_order == ["A", "b"]
  expect page.screen(each(100, 319, 320, 899)).layout == "phone"
  expect page.screen(each(900, 1_000_000_000)).layout == "desktop"
  expect page.screen(99) fails TooNarrow { width: 99, layout: "phone", needed: 100 }
}

test "a page stops growing at its max, and is centred with an odd pixel on the left" {
  drawing = sketch("a")
  source = "layout phone 320 margin=5 max=400\n{drawing}layout desktop 900\n{drawing}"
  page = compile(wireframe.parse(source))
  (width, start, end) =
    each((100, 5, 95), (400, 5, 395), (401, 6, 396), (402, 6, 396), (899, 255, 645), (900, 0, 900))
  across = page.screen(width).placement.boxes[0].area.across
  expect (across.start, across.end) == (start, end)
}

test "a centred box is centred on the screen, whatever pixels the page and its row leave" {
  var source =
    wireframe.parse("layout a 320 gap=7 max={each(900, 901)}\n{sketch(each("aaa/.B.", "aaa/.b."))}")
  edit boxes = source.layouts[0].boxes
  boxes[0].sizing.max_width = each(none, 50)
  if boxes[1].sizing.width.stretches { boxes[1].sizing.max_width = each(none, 200, 201) }
  page = compile(source)
  for width in 320..1000 {
    across = page.screen(width).placement.boxes[1].area.across
    expect (across.start - (width - across.end)).abs() <= 1
  }
}

test "different kinds of mistake are reported together" {
  expect mistakes_in("ABCD", "B/A/C") == [
    "7: layout desktop is missing the required box D",
    "1: layout phone starts at 320 px, but needs 400 px",
    """
      2: the layouts contradict each other on the reading order of A, B
        phone has A left of B (line 2)
        desktop has B above A (line 8)
      """,
  ]
}

test "a missing box is an error by itself" {
  expect mistakes_in("a", "ab") == ["1: layout phone is missing the required box b"]
}

test "a layout has to fit its own width" {
  expect mistakes_in("ABCd", "ABCd").is_empty()
  expect mistakes_in("ABCde", "ABCde") == ["1: layout phone starts at 320 px, but needs 340 px"]
}

test "a pinwheel is an error" {
  expect mistakes_in("abcde", "aab/cdb/cee")
    == ["7: layout desktop has boxes that no straight cut can separate: a, b, c, d, e"]
}

test "layouts can be written in any order, and the narrowest also serves smaller screens"
    with scenarios {
  source = """
    optional advert
    layout desktop 900 gap=10 margin=5
    +~~~~~~~~~~~~+ +---------------+
    | lead h=300 | | weather       |
    |            | | w=300 h=100   |
    |            | +---------------+
    |            | +---------------+
    +~~~~~~~~~~~~+ | advert        |
    +~~~~~~~~~~~~+ | w=300 h=250   |
    | world h=90 | |               |
    +~~~~~~~~~~~~+ +---------------+
    layout phone 320 gap=8
    +~~~~~~~~~~~~~~+
    | lead h=200   |
    +~~~~~~~~~~~~~~+
    +~~~~~~~~~~~~~~+
    | weather h=64 |
    +~~~~~~~~~~~~~~+
    +~~~~~~~~~~~~~~+
    | world h=90   |
    +~~~~~~~~~~~~~~+
    """
  expected = """
    reading order
      1. lead
      2. weather
      3. world
      4. advert

    layout phone 320 gap=8 margin=0
      column w>=1 h=370
        box lead w>=1 h=200
        box weather w>=1 h=64
        box world w>=1 h=90

    layout desktop 900 gap=10 margin=5
      row w>=311 h=400
        column w>=1 h=400
          box lead w>=1 h=300
          box world w>=1 h=90
        column w=300 h=360
          box weather w=300 h=100
          box advert w=300 h=250

    screen 900 x 410 (desktop)
      box        x    y  width  height
      lead       5    5    580     300
      weather  595    5    300     100
      world      5  315    580      90
      advert   595  115    300     250
      row at 5,5: group 580 + gap 10 + group 300 = 890

    screen 280 x 370 (phone)
      box      x    y  width  height
      lead     0    0    280     200
      weather  0  208    280      64
      world    0  280    280      90

    screen 899 x 370 (phone)
      box      x    y  width  height
      lead     0    0    899     200
      weather  0  208    899      64
      world    0  280    899      90

    """
  expect_report(source, "--width 900 --width 280 --width 899", expected)
}

import ./sketches { sketch }

fn compiled(phone: Str, desktop: Str) -> Page {
  compile(wireframe.parse("layout phone 320\n{sketch(phone)}layout desktop 900\n{sketch(desktop)}"))
}

fn mistakes_in(phone: Str, desktop: Str) -> List<Text> {
  _ = compiled(phone, desktop) catch Rejected(rejected) {
    return rejected.mistakes.map(mistake => "{mistake.line}: {mistake.message}")
  }

  []
}

test "a layout serves from its own width up to the next one's" {
  page = compiled("A/b", "Ab")
  expect page.reading_order == ["A", "b"]
  expect page.screen(each(100, 319, 320, 899)).layout == "phone"
  expect page.screen(each(900, 1_000_000_000)).layout == "desktop"
  expect page.screen(99) fails TooNarrow { width: 99, layout: "phone", needed: 100 }
}

test "a page stops growing at its max, and is centred with an odd pixel on the left" {
  drawing = sketch("a")
  source = "layout phone 320 margin=5 max=400\n{drawing}layout desktop 900\n{drawing}"
  page = compile(wireframe.parse(source))
  (width, start, end) =
    each((100, 5, 95), (400, 5, 395), (401, 6, 396), (402, 6, 396), (899, 255, 645), (900, 0, 900))
  across = page.screen(width).placement.boxes[0].area.across
  expect (across.start, across.end) == (start, end)
}

test "a centred box is centred on the screen, whatever pixels the page and its row leave" {
  var source =
    wireframe.parse("layout a 320 gap=7 max={each(900, 901)}\n{sketch(each("aaa/.B.", "aaa/.b."))}")
  edit boxes = source.layouts[0].boxes
  boxes[0].sizing.max_width = each(none, 50)
  if boxes[1].sizing.width.stretches { boxes[1].sizing.max_width = each(none, 200, 201) }
  page = compile(source)
  for width in 320..1000 {
    across = page.screen(width).placement.boxes[1].area.across
    expect (across.start - (width - across.end)).abs() <= 1
  }
}

test "different kinds of mistake are reported together" {
  expect mistakes_in("ABCD", "B/A/C") == [
    "7: layout desktop is missing the required box D",
    "1: layout phone starts at 320 px, but needs 400 px",
    """
      2: the layouts contradict each other on the reading order of A, B
        phone has A left of B (line 2)
        desktop has B above A (line 8)
      """,
  ]
}

test "a missing box is an error by itself" {
  expect mistakes_in("a", "ab") == ["1: layout phone is missing the required box b"]
}

test "a layout has to fit its own width" {
  expect mistakes_in("ABCd", "ABCd").is_empty()
  expect mistakes_in("ABCde", "ABCde") == ["1: layout phone starts at 320 px, but needs 340 px"]
}

test "a pinwheel is an error" {
  expect mistakes_in("abcde", "aab/cdb/cee")
    == ["7: layout desktop has boxes that no straight cut can separate: a, b, c, d, e"]
}

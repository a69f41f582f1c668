// Draws several stories to a row and several boxes to a sidebar, to test that stories which are
// drawn with the same edges have the same edges on the screen.
import random
import server/scenarios
import ./commands { expect_report }
import ./dimensions { Shape }
import ./drawing { DrawnBox }
import ./geometry { Rect, Span }
import ./placement { PlacedBox }
import ./random_pages { random_box }
import ./screens { lay_out, lay_out_at }
import ./sketches { sketched_boxes, span_of }

const pages_per_seed = 30

// Cuts a span into at most `count` pieces, with `gap` characters between them.
fn random_pieces(edit rng: random.Rng, span: Span, count: Int, step: Int, gap: Int) -> List<Span> {
  var ends = List.filled_by(
    count - 1,
    _ => span.start + step * (1 + rng.below((span.length() + gap) / step)) - gap,
  )
  ends = Set.of(ends + [span.end]).keys().sorted()
  List.filled_by(ends.size, at => Span {
    start: if at == 0 { span.start } else { ends[at - 1] + gap },
    end: ends[at],
  })
}

// Boxes of different heights, one under another.
fn random_stack(edit rng: random.Rng, across: Span, down: Span, widens: Bool) -> List<DrawnBox> {
  random_pieces(edit rng, down, 1 + rng.below(5), 3, 0)
    .map(lines => random_box(edit rng, Rect { across, down: lines }, widens))
}

// The stories are drawn here, with room for a sidebar on each side.
const stories = Rect { across: Span { start: 10, end: 45 }, down: Span { start: 3, end: 27 } }

// One sidebar or two, beside some of the stories' lines.
fn random_sidebars(edit rng: random.Rng) -> List<DrawnBox> {
  left = Span { start: rng.below(4), end: stories.across.start - 1 }
  right = Span { start: stories.across.end + 1, end: stories.across.end + 7 + rng.below(4) }
  sides: List<List<Span>> = [[left], [right], [left, right]]
  sides[rng.below(3)].flat_map(side => {
    choices = random_pieces(edit rng, stories.down, 3, 3, 0)
    random_stack(edit rng, side, choices[rng.below(choices.size)], false)
  })
}

// Whether a straight cut across the page runs between two boxes of one sidebar.
fn cuts_a_sidebar(boxes: [DrawnBox]) -> Bool {
  fixed = boxes.filter(box => not box.sizing.width.stretches)
  fixed.any(upper => fixed.any(lower => {
    cut = upper.area.down.end
    lower.area.across == upper.area.across
      and lower.area.down.start == cut
      and not boxes.any(box => box.area.down.start < cut < box.area.down.end)
  }))
}

// Puts a masthead above the boxes, and lays them out with pixels to spare.
fn under_masthead(boxes: [DrawnBox], spare: Int) -> List<PlacedBox> {
  area = Rect { across: span_of(boxes), down: Span { start: 0, end: 3 } }
  masthead = DrawnBox { ..boxes[0], name: "masthead", area }
  lay_out([masthead] + boxes, spare).boxes
}

fn expect_same_edges(boxes: [DrawnBox], spare: Int) {
  placed = under_masthead(boxes, spare).filter(box => box.drawn.sizing.width.stretches)
  for story in placed {
    for other in placed {
      if story.drawn.area.across == other.drawn.area.across {
        expect story.area.across == other.area.across
      }
    }
  }
}

fn random_columns(edit rng: random.Rng) -> List<DrawnBox> {
  columns = random_pieces(edit rng, stories.across, 1 + rng.below(4), 4, 1)
  columns.flat_map(column => random_stack(edit rng, column, stories.down, true))
}

test "columns of stories of any sizes keep their edges past sidebars of several boxes" (
  seed: u64,
  spare: u16,
) {
  var rng = random.new(seed)
  for _ in 0..pages_per_seed {
    boxes = random_columns(edit rng) + random_sidebars(edit rng)
    if not cuts_a_sidebar(boxes) { expect_same_edges(boxes, spare) }
  }
}

test "a cut through a sidebar moves no edge, if each column's boxes ask for one width" (
  seed: u64,
  spare: u16,
) {
  var rng = random.new(seed)
  for _ in 0..pages_per_seed {
    var boxes = random_columns(edit rng) + random_sidebars(edit rng), widths = Map<Int, Size>()
    for edit box in boxes {
      box.sizing.width.least = widths.get_or_insert(box.area.across.start, box.sizing.width.least)
    }

    expect_same_edges(boxes, spare)
  }
}

test "rows of one to three stories keep their edges, while no minimum holds a story" (
  seed: u64,
  spare: u16,
) {
  var rng = random.new(seed)
  for _ in 0..pages_per_seed {
    var boxes = List<DrawnBox>()
    for lines in random_pieces(edit rng, stories.down, 6, 3, 0) {
      for across in random_pieces(edit rng, stories.across, 1 + rng.below(3), 9, 1) {
        boxes.push(random_box(edit rng, Rect { across, down: lines }, true))
      }
    }

    for edit box in boxes { box.sizing.width.least = 1 }
    boxes.append(random_sidebars(edit rng))

    // With 100 pixels to spare, the narrowest story's share is over its minimum.
    if not cuts_a_sidebar(boxes) { expect_same_edges(boxes, 100 + spare) }
  }
}

// Redraws each sidebar's boxes at any size from one of its edges, all but one of them.
fn redrawn(edit rng: random.Rng, sidebars: [DrawnBox]) -> List<DrawnBox> {
  var boxes = List<DrawnBox>()
  for sidebar in sidebars.chunks_by(box => box.area.across.start) {
    (widest, keeps_left) = (rng.below(sidebar.size), rng.below(2) == 0)
    for at, box in sidebar {
      var narrower = copy box
      edit span = narrower.area.across
      lost = if at == widest { 0 } else { rng.below(span.length() - 2) }
      if keeps_left { span.end -= lost } else { span.start += lost }
      boxes.push(narrower)
    }
  }

  boxes
}

// Whether a row that ends at a sidebar's box could be centred on the page.
fn may_centre_a_row(sidebars: [DrawnBox]) -> Bool {
  spans = sidebars.map(box => box.area.across) + [stories.across]
  var whole = stories.across
  for span in spans { whole = whole.joined(span) }
  spans.any(first => spans.any(last => {
    (left, right) = (first.start - whole.start, whole.end - last.end)
    (first != stories.across or last != stories.across)
      and min(left, right) >= 3
      and (left - right).abs() <= 1
  }))
}

test "drawing some of a sidebar's boxes narrower moves nothing, if they share a width and an edge" (
  seed: u64,
  spare: u16,
) {
  var rng = random.new(seed)
  for _ in 0..pages_per_seed {
    columns = random_columns(edit rng)
    var sidebars = random_sidebars(edit rng), widths = Map<Int, Size>()
    for edit box in sidebars {
      box.sizing.width.least = widths.get_or_insert(box.area.across.start, box.sizing.width.least)
    }

    ragged = redrawn(edit rng, sidebars)
    if may_centre_a_row(ragged) { continue }
    expect under_masthead(columns + ragged, spare).map(box => (box.drawn.name, box.area))
      == under_masthead(columns + sidebars, spare).map(box => (box.drawn.name, box.area))
  }
}

// The tests above leave out the drawings below, which show the limits that README.md gives.

// The left and right edges of stories a and c. `widths` replaces the sketch's widths or minimums.
fn edges_of(grid: Str, width: Int, widths: [(Str, Size)] = []) -> List<(Int, Int)> {
  var boxes = sketched_boxes(grid)
  for edit box in boxes {
    if widths.first_where(((name, _)) => name == box.name) is some((_, least)) {
      box.sizing.width.least = least
    }
  }

  edges_among(boxes, width)
}

fn edges_among(boxes: [DrawnBox], width: Int) -> List<(Int, Int)> {
  lay_out_at(boxes, width).boxes
    .filter(box => box.drawn.name is "a" | "c")
    .map(box => (box.area.across.start, box.area.across.end))
}

test "a cut between sidebar boxes of different widths parts the stories' edges" {
  expect edges_of("aS/cT/d.", 900, [("T", 200)]) == [(0, 790), (0, 690)]
  expect edges_of("aS/aT/cT/d.", 900, [("T", 200)]) == [(0, 690), (0, 690)]
}

test "a cut through a sidebar can leave the stories' edges a pixel apart" {
  expect edges_of("xabbS/yczzT/yfff.", 902) == [(200, 391), (200, 390)]
}

test "a minimum or a fixed neighbour moves a story's edge in its own row alone" {
  expect edges_of("abS/cdS/ee.", 900, [("a", 500)]) == [(0, 500), (0, 390)]
  expect edges_of("aBS/cdS/ee.", 900) == [(0, 680), (0, 390)]
  expect edges_of("abS/cd.", 900, [("a", 500)]) == [(0, 500), (0, 500)]
}

test "a minimum moves the edge of a story that has only a blank beside it" {
  expect edges_of("xxxB/aa../cc..", 900) == [(0, 523), (0, 523)]
  expect edges_of("xxxB/aa../cc..", 900, [("a", 700)]) == [(0, 700), (0, 523)]
}

test "a maximum parts the stories' edges, even in one column" {
  var boxes = sketched_boxes("aS/c.")
  boxes[0].sizing.max_width = 500
  expect edges_among(boxes, 900) == [(0, 500), (0, 790)]
}

test "a neighbour's maximum moves a story's edge in its own row alone" {
  var boxes = sketched_boxes("abS/cdS/ee.")
  boxes[1].sizing.max_width = 100
  expect edges_among(boxes, 900) == [(0, 680), (0, 390)]
}

test "twins move a story's edge in their own row alone" {
  (grid, expected) =
    each(("baS/dcS/ee.", [(400, 790), (400, 791)]), ("baS/dc.", [(400, 790), (400, 790)]))
  var boxes = sketched_boxes(grid)
  for edit box in boxes[..2] {
    box.sizing.height.rule = :shape(Shape { across: 1, down: 1 })
  }

  expect edges_among(boxes, 901) == expected
}

test "a stretching box below the end of a sidebar parts the stories' edges" {
  expect edges_of("aS/b./cx", 900) == [(0, 790), (0, 445)]
  expect edges_of("aS/b./cX", 900) == [(0, 790), (0, 790)]
}

test "a story that has joined a masthead's column can't also join the sidebar below" {
  expect edges_of("mmmS/aa../ccTT", 900) == [(0, 523), (0, 790)]
  expect edges_of("ccTT/aa../mmmS", 900) == [(0, 790), (0, 790)]
  expect edges_of("mmmS/aaTT/ccTT", 900) == [(0, 790), (0, 790)]
}

test "a box that's drawn across the stories' edge lets a fixed neighbour move it" {
  expect edges_of(each("DaS/ff./.c.", "DaS/FF./.c."), 900) == [(110, 790), (400, 790)]
}

test "stories that form one column with a box below them are sized alone" {
  expect edges_of("a.R/c.R/.BR", 900) == [(0, 390), (0, 390)]
  expect edges_of("a.R/c.R/.BR", 900, [("a", 500)]) == [(0, 500), (0, 390)]
  expect edges_of("NaS/Mc./M.T", 900) == [(110, 790), (110, 500)]
  expect edges_of("NaS/McT/M.T", 900) == [(110, 790), (110, 790)]
}

test "a box that has joined a story's column moves its edge by being drawn narrower" {
  expect edges_of("Na../N.SS/Mc../M.TT", 230) == [(110, 143), (110, 143)]
  expect edges_of("Na../N.SS/Mc../M.T.", 230) == [(110, 143), (110, 155)]
}

test "a tall box can tie a story to a row that crosses the sidebar" {
  expect edges_of(".aS/dc./dee", 900) == [(400, 790), (303, 596)]
  expect edges_of(".aS/dc./.ee", 900) == [(400, 790), (400, 790)]
}

test "a sidebar's box that's drawn wholly below a story joins its column" with scenarios {
  source = """
    layout desktop 1000 gap=10
    +--------+ +~~~~~~~~~~~~~~~~~~+ +---------+
    | nav    | | lead             | | weather |
    | w=160  | | h=200            | | w=300   |
    | h=200  | |                  | | h=100   |
    +--------+ +~~~~~~~~~~~~~~~~~~+ +---------+
    +--------+ +~~~~~~~~~~~~~~~~~~+
    | topics | | world h=100      |
    | w=160  | +~~~~~~~~~~~~~~~~~~+
    | h=400  |                      +---------+
    |        |                      | ad h=90 |
    |        |                      | w=300   |
    +--------+                      +---------+
    """
  expected = """
    reading order
      1. nav
      2. lead
      3. weather
      4. topics
      5. world
      6. ad

    layout desktop 1000 gap=10 margin=0
      column w>=481 h=610
        row w>=481 h=200
          box nav w=160 h=200
          box lead w>=1 h=200
          box weather w=300 h=100
        row w>=470 h=400
          box topics w=160 h=400
          column w>=300 h=200
            row w>=1 h=100
              box world w>=1 h=100 share=21
              blank share=12
            row w=300 h=90
              blank
              box ad w=300 h=90

    screen 1280 x 610 (desktop)
      box        x    y  width  height
      nav        0    0    160     200
      lead     170    0    800     200
      weather  980    0    300     100
      topics     0  210    160     400
      world    170  210    702     100
      ad       980  320    300      90
      row at 0,0: nav 160 + gap 10 + lead 800 + gap 10 + weather 300 = 1280
      row at 0,210: topics 160 + gap 10 + group 1110 = 1280
      row at 170,210: world 702 + blank 408 = 1110
      row at 170,320: blank 810 + ad 300 = 1110

    """
  expect_report(source, "--width 1280", expected)
}

// Tests each row's blanks, on examples and by counting the empty columns of random drawings.
import json
import random
import server/scenarios
import ./commands { expect_report }
import ./division
import ./geometry { Rect }
import ./random_pages { random_areas, random_box }
import ./sketches { span_of }

const pages_per_seed = 30
const gap = 10

// Whether the column is above or below a box that has the part's fixed width, and all its columns.
fn is_spoken_for(column: Int, part: Node, all_boxes: [DrawnBox]) -> Bool {
  own = span_of(part.boxes())
  not part.sizing.width.stretches and all_boxes.any(box => {
    Span { start, end } = box.area.across
    box.sizing.width == part.sizing.width
      and [column, own.start, own.end - 1].all(each => start <= each < end)
  })
}

// README.md's rule. Gives the share of the blank before each part and after the last, or 0.
fn plain_shares(row: [Node], width: Span, all_boxes: [DrawnBox]) -> List<Int> {
  spans = row.map(part => span_of(part.boxes()))
  (left, right) = (spans[0].start - width.start, width.end - spans[row.size - 1].end)
  is_centred = left >= 3 and right >= 3 and left - 1 <= right <= left + 1

  var empty = List.filled(row.size + 1, 0)
  for column in width.start..width.end {
    if spans.any(span => span.start <= column < span.end) { continue }
    at = spans.count(span => span.end <= column)
    neighbours = row[max(at - 1, 0)..min(at + 1, row.size)]
    if is_centred or not neighbours.any(part => is_spoken_for(column, part, all_boxes)) {
      empty[at] += 1
    }
  }

  List.filled_by(empty.size, at => if empty[at] < 3 {
    0
  } else {
    empty[at] - Int(0 < at < row.size)
  })
}

fn expect_blanks(node: Node, width: Span, all_boxes: [DrawnBox]) {
  :group(axis, parts) = node.body else {
    expect plain_shares([node], width, all_boxes) == [0, 0]
    return
  }

  var inner = List<Node>(), shares: List<Int> = [0]
  for part in parts {
    if part.content is :node(each) {
      expect_blanks(each, if axis is :across { span_of(each.boxes()) } else { width }, all_boxes)
      inner.push(each)
      shares.push(0)
    } else if part.track.weight > 1 {
      // A blank that wasn't drawn has a share of 1 at most.
      shares[inner.size] = part.track.weight
    }
  }

  if axis is :across {
    expect shares == plain_shares(inner, width, all_boxes)
    expect inner.size > 1 or shares != [0, 0]
  }
}

test "a row's blanks are the empty columns that no box of a neighbour's width speaks for" (
  seed: u64,
) {
  var rng = random.new(seed)
  for _ in 0..pages_per_seed {
    sheet = Rect {
      across: Span { start: 0, end: 20 + rng.below(60) },
      down: Span { start: 0, end: 20 + rng.below(40) },
    }

    // Two narrow boxes and a gap are as wide as a wide one.
    var all_boxes = List<DrawnBox>()
    for area in random_areas(edit rng, sheet, 2 + rng.below(14)) {
      var box = random_box(edit rng, area, rng.below(4) == 0)
      box.sizing.width.least = if rng.below(2) == 0 { 100 } else { 200 + gap }
      all_boxes.push(box)
    }

    expect_blanks(division.divide(all_boxes, gap), span_of(all_boxes), all_boxes)
  }
}

test "--json describes the blank that ends a fixed group, but not an overflow" with scenarios {
  source = """
    layout tablet 600 gap=10
    +------------+ +---------------+
    | logo w=100 | | search w=200  |
    | h=40       | | h=40          |
    +------------+ +---------------+
    +~~~~~~~~+ +~~~~~~~~+ +~~~~~~~~+
    | world  | | sport  | | links  |
    | h=1:1  | | h=1:1  | | h=100  |
    |        | |        | | w<=200 |
    +~~~~~~~~+ +~~~~~~~~+ +~~~~~~~~+
    """
  expected = [
    `{"reading_order":["logo","search","world","sport","links"],`,
    `"layouts":[{"name":"tablet","width":600,"gap":10,"margin":0,`,
    `"root":{"kind":"column","min_width":310,"height":null,"parts":[`,
    `{"kind":"row","width":310,"height":40,"parts":[`,
    `{"kind":"box","name":"logo","width":100,"height":40},`,
    `{"kind":"gap","size":10},`,
    `{"kind":"box","name":"search","width":200,"height":40},`,
    `{"kind":"blank","share":1}]},`,
    `{"kind":"gap","size":10},`,
    `{"kind":"row","min_width":23,"height":null,"parts":[`,
    `{"kind":"box","name":"world","min_width":1,`,
    `"height":{"across":1,"down":1,"plus":0},"share":11},`,
    `{"kind":"gap","size":10},`,
    `{"kind":"box","name":"sport","min_width":1,`,
    `"height":{"across":1,"down":1,"plus":0},"share":11},`,
    `{"kind":"gap","size":10},`,
    `{"kind":"box","name":"links","min_width":1,"max_width":200,"height":100,"share":11}]},`,
    `{"kind":"blank","share":1}]}}],`,
    `"screens":[{"width":800,"height":340,"layout":"tablet","boxes":[`,
    `{"name":"logo","x":0,"y":0,"width":100,"height":40},`,
    `{"name":"search","x":110,"y":0,"width":200,"height":40},`,
    `{"name":"world","x":0,"y":50,"width":290,"height":290},`,
    `{"name":"sport","x":300,"y":50,"width":290,"height":290},`,
    `{"name":"links","x":600,"y":50,"width":200,"height":100}],`,
    `"rows":[{"x":0,"y":0,"width":800,"height":40,"parts":[`,
    `{"kind":"box","name":"logo","width":100},`,
    `{"kind":"gap","width":10},`,
    `{"kind":"box","name":"search","width":200},`,
    `{"kind":"blank","width":490}]},`,
    `{"x":0,"y":50,"width":800,"height":290,"parts":[`,
    `{"kind":"box","name":"world","width":290},`,
    `{"kind":"gap","width":10},`,
    `{"kind":"box","name":"sport","width":290},`,
    `{"kind":"gap","width":10},`,
    `{"kind":"box","name":"links","width":200}]}]},`,
    `{"width":801,"height":340,"layout":"tablet","boxes":[`,
    `{"name":"logo","x":0,"y":0,"width":100,"height":40},`,
    `{"name":"search","x":110,"y":0,"width":200,"height":40},`,
    `{"name":"world","x":0,"y":50,"width":290,"height":290},`,
    `{"name":"sport","x":300,"y":50,"width":290,"height":290},`,
    `{"name":"links","x":601,"y":50,"width":200,"height":100}],`,
    `"rows":[{"x":0,"y":0,"width":801,"height":40,"parts":[`,
    `{"kind":"box","name":"logo","width":100},`,
    `{"kind":"gap","width":10},`,
    `{"kind":"box","name":"search","width":200},`,
    `{"kind":"blank","width":491}]},`,
    `{"x":0,"y":50,"width":801,"height":290,"parts":[`,
    `{"kind":"box","name":"world","width":290},`,
    `{"kind":"gap","width":10},`,
    `{"kind":"box","name":"sport","width":290},`,
    `{"kind":"blank","width":1},`,
    `{"kind":"gap","width":10},`,
    `{"kind":"box","name":"links","width":200}]}]}]}`,
  ]
  expect_report(source, "--width 800 --width 801 --json", json.pretty(expected.join("")) + "\n")
}

test "a sidebar's box that's drawn narrower takes nothing from the stories" with scenarios {
  source = """
    layout desktop 900 gap=10
    +~~~~~~~~~~~~~~~~~~+ +-----------------------+
    | lead h=100       | | most-read w=300 h=100 |
    +~~~~~~~~~~~~~~~~~~+ +-----------------------+
    +~~~~~~~~~~~~~~~~~~+ +----------------+
    | world h=100      | | ad w=300 h=100 |
    +~~~~~~~~~~~~~~~~~~+ +----------------+
    +~~~~~~~~~~~~~~~~~~+
    | sport h=100      |
    +~~~~~~~~~~~~~~~~~~+
    """
  expected = """
    reading order
      1. lead
      2. most-read
      3. world
      4. ad
      5. sport

    layout desktop 900 gap=10 margin=0
      column w>=311 h=320
        row w>=311 h=100
          box lead w>=1 h=100
          box most-read w=300 h=100
        row w>=311 h=210
          column w>=1 h=210
            box world w>=1 h=100
            box sport w>=1 h=100
          column w=300 h=100
            box ad w=300 h=100

    screen 1280 x 320 (desktop)
      box          x    y  width  height
      lead         0    0    970     100
      most-read  980    0    300     100
      world        0  110    970     100
      ad         980  110    300     100
      sport        0  220    970     100
      row at 0,0: lead 970 + gap 10 + most-read 300 = 1280
      row at 0,110: group 970 + gap 10 + group 300 = 1280

    """
  expect_report(source, "--width 1280", expected)
}

test "a blank counts only the columns that are left, and a centred row keeps its own"
    with scenarios {
  source = """
    # The tablet's ad is centred, so it keeps its blanks.
    layout tablet 600 gap=10
    +--------------------------------+ +~~~~~~~+
    | sections w=200 h=50            | | lead  |
    |                                | | h=50  |
    +--------------------------------+ +~~~~~~~+
                 +----------------+
                 | ad w=200 h=100 |
                 +----------------+
    +~~~~~~~~~~~~~~~~~~~~~~~~~~~~~~~~~~~~~~~~~~+
    | world h=100                              |
    +~~~~~~~~~~~~~~~~~~~~~~~~~~~~~~~~~~~~~~~~~~+

    # Six of the eleven empty columns after this ad are under sections, which leaves five, as above.
    layout desktop 900 gap=10
    +----------------------+     +~~~~~~~~~~~~~~~~~~+
    | sections w=200 h=100 |     | lead h=100       |
    +----------------------+     +~~~~~~~~~~~~~~~~~~+
    +----------------+           +~~~~~~~~~~~~~~~~~~+
    | ad w=200 h=100 |           | world h=100      |
    +----------------+           +~~~~~~~~~~~~~~~~~~+
    """
  expected = """
    reading order
      1. sections
      2. lead
      3. ad
      4. world

    layout tablet 600 gap=10 margin=0
      column w>=211 h=270
        row w>=211 h=50
          box sections w=200 h=50
          box lead w>=1 h=50
        row w=200 h=100
          blank share=13
          box ad w=200 h=100
          blank share=13
        box world w>=1 h=100

    layout desktop 900 gap=10 margin=0
      column w>=211 h=210
        row w>=211 h=100
          box sections w=200 h=100
          blank share=4
          box lead w>=1 h=100 share=21
        row w>=211 h=100
          box ad w=200 h=100
          blank share=4
          box world w>=1 h=100 share=21

    screen 700 x 270 (tablet)
      box         x    y  width  height
      sections    0    0    200      50
      lead      210    0    490      50
      ad        250   60    200     100
      world       0  170    700     100
      row at 0,0: sections 200 + gap 10 + lead 490 = 700
      row at 0,60: blank 250 + ad 200 + blank 250 = 700

    screen 1200 x 210 (desktop)
      box         x    y  width  height
      sections    0    0    200     100
      lead      370    0    830     100
      ad          0  110    200     100
      world     370  110    830     100
      row at 0,0: sections 200 + blank 160 + gap 10 + lead 830 = 1200
      row at 0,110: ad 200 + blank 160 + gap 10 + world 830 = 1200

    """
  expect_report(source, "--width 700 --width 1200", expected)
}

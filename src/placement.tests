import ./division
import ./sketches { random_grid, sketched_boxes }

// The gap is 10, and the margin is 5.
fn placed(grid: Str, width: Pixels) -> Placement? {
  place_page(division.divide(sketched_boxes(grid), 10), 5, width)?.placement
}

fn rectangles(grid: Str, width: Pixels) -> List<Text> {
  placement = placed(grid, width) else panic("the page fits")
  placement.boxes.map(box => {
    Rect { across, down } = box.area
    "{box.drawn.name} {across.start},{down.start} {across.length()}x{down.length()}"
  })
}

test "a stretching box takes what a fixed one leaves, and is as tall as its row" {
  expect rectangles("aB/cc", 410) == ["a 5,5 290x50", "B 305,5 100x50", "c 5,65 400x30"]
}

test "stretching boxes share the height of a taller neighbour" {
  expect rectangles("aB/aC/dE", 410)
    == ["a 5,5 290x110", "B 305,5 100x50", "C 305,65 100x50", "d 5,125 290x50", "E 305,125 100x50"]
}

test "blanks centre a box, or push it to the right" {
  expect rectangles("aaa/.B./C.D", 410)[1..]
    == ["B 155,45 100x50", "C 5,105 100x50", "D 305,105 100x50"]
}

test "edges that line up in the drawing line up on the screen" {
  expect rectangles("aab/cde/f.g/hi.", 330) == [
    "a 5,5 210x30", "b 225,5 100x30",
    "c 5,45 100x30", "d 115,45 100x30", "e 225,45 100x30",
    "f 5,85 100x30", "g 225,85 100x30",
    "h 5,125 100x30", "i 115,125 100x30",
  ]
}

test "a story below the end of a sidebar is as wide as the one above it" {
  expect rectangles("aB/c.", 910) == ["a 5,5 790x30", "c 5,45 790x30", "B 805,5 100x50"]
}

test "a fixed box alone keeps its size" { expect rectangles("A", 999) == ["A 5,5 100x50"] }

test "a screen one pixel too narrow is refused" {
  expect rectangles("aB", 140) == ["a 5,5 20x50", "B 35,5 100x50"]
  expect placed("aB", 139) is none
}

test "any drawing that can be cut is placed as it was drawn" (seed: u64, spare: u16) {
  drawn = sketched_boxes(random_grid(seed))
  root = division.divide(drawn, 10)
  placement =
    place_page(root, 5, least_width(root, 5) + spare)?.placement else panic("the page fits")
  expect placement.boxes.map(box => box.drawn).sorted_by(box => box.name[..])
    == drawn.sorted_by(box => box.name[..])

  // Boxes that face each other in the drawing stay on the same sides, at least a gap apart.
  for axis in Axis.all {
    for first in placement.boxes {
      for second in placement.boxes {
        (a, b) = (first.drawn.area, second.drawn.area)
        if a.span(axis).end <= b.span(axis).start
            and a.span(axis.other()).overlaps(b.span(axis.other())) {
          expect first.area.span(axis).end + 10 <= second.area.span(axis).start
        }
      }
    }
  }

  // A row's pieces say where its boxes really are.
  for row in placement.rows {
    var start = row.area.across.start
    for piece in row.pieces {
      span = Span { start, end: start + piece.width }
      if piece.role is :gap { expect piece.width == 10 }
      if piece.role is :box(name) {
        expect placement.boxes.any(box => box.drawn.name == name and box.area.across == span)
      }

      start = span.end
    }

    expect start == row.area.across.end
  }
}

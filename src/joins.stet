// Guesses which rows, and which columns, are meant to stay together, though a cut could part them.
import ./blanks
import ./cuts { Band, are_cut, bands_of, boxes_of, is_cut }
import ./drawing { bounds_of }
import ./geometry { Span }

// The characters by which edges that line up may differ.
const edge_tolerance = 2

// Where stories run on past the end of a fixed sidebar, a cut between them would leave a stretching
// blank under a fixed box, and the stories' edges wouldn't line up. So those rows stay together, to
// be cut into columns instead.
pub fn beside_sidebars(take rows: List<Band>, width: Span) -> List<Band> {
  proved require are_cut(rows, :down)
  claim boxes_of(result) == boxes_of(old rows)
  claim are_cut(result, :down)

  var joined = List<Band>()
  for at, row in take rows {
    invariant boxes_of(joined) == boxes_of((old rows)[..at])

    var lower = row
    while joined.last() is some(upper) and stay_together(upper, lower, width) {
      invariant boxes_of(joined) + lower.boxes == boxes_of((old rows)[..at + 1])
      invariant are_cut(joined, :down) and is_cut(boxes_of(joined), lower.boxes, :down)

      lower = Band { span: upper.span.joined(lower.span), boxes: upper.boxes + lower.boxes }
      joined.pop()
    }

    joined.push(lower)
  }

  joined
}

// A drawing can't always tell a header from a sidebar, so this is a plain rule, as in README.md.
fn stay_together(upper: Band, lower: Band, width: Span) -> Bool {
  columns = bands_of(upper.boxes + lower.boxes, :across)
  stories_run_on =
    columns.any(column => has_story(column) and reaches(column, upper) and reaches(column, lower))
  stories_run_on
    and ((lacks_sidebar(upper, columns) and not stands_alone(upper, lower, width))
      or (lacks_sidebar(lower, columns) and not stands_alone(lower, upper, width)))
}

fn lacks_sidebar(row: Band, columns: [Band]) -> Bool {
  columns.any(column => not has_story(column) and not reaches(column, row))
}

// A centred row belongs to the whole width, unless it lines up, as a story between sidebars does.
fn stands_alone(row: Band, other: Band, width: Span) -> Bool {
  ends = bounds_of(row.boxes).across
  blanks.is_centred(ends, width) and not lines_up(ends, other)
}

fn lines_up(ends: Span, other: Band) -> Bool {
  other.boxes.any(box => (box.area.across.start - ends.start).abs() <= edge_tolerance)
    and other.boxes.any(box => (box.area.across.end - ends.end).abs() <= edge_tolerance)
}

// Each column is stacked alone, so a button that's drawn below a story, and further right, would
// come out beside it. So those two become one column, to be cut into rows instead.
pub fn staggered(take columns: List<Band>) -> List<Band> {
  proved require are_cut(columns, :across)
  claim boxes_of(result) == boxes_of(old columns)
  claim are_cut(result, :across)

  var joined = List<Band>()
  for at, column in take columns {
    invariant boxes_of(joined) == boxes_of((old columns)[..at])

    if edit joined.last() is some(before) and form_one_column(before, column) {
      before.span = before.span.joined(column.span)
      before.boxes.append(column.boxes)
    } else {
      joined.push(column)
    }
  }

  joined
}

fn form_one_column(left: Band, right: Band) -> Bool {
  (has_story(left) or has_story(right))
    and not bounds_of(left.boxes).down.overlaps(bounds_of(right.boxes).down)
}

// Whether the column has one of the row's boxes.
fn reaches(column: Band, row: Band) -> Bool {
  column.boxes.any(box => box.area.down.overlaps(row.span))
}

// Any box of stretching width counts as a story.
fn has_story(column: Band) -> Bool { column.boxes.any(box => box.sizing.width.stretches) }

// Divides a test's boxes with a gap of 10, and places them on a screen.
import ./division
import ./drawing { DrawnBox }
import ./placement { PlacedBox }
import ./tree { Node }
import ./words { Pixels }

const gap = 10
const margin = 5

pub data LaidOut { root: Node, width: Pixels, boxes: List<PlacedBox> }

// The page has a margin, and the screen is `spare` pixels wider than it needs.
pub fn lay_out(boxes: [DrawnBox], spare: Int) -> LaidOut {
  root = division.divide(boxes, gap)
  place(root, margin, placement.least_width(root, margin) + spare)
}

// The page has no margin, so that an example's edges are easy to work out.
pub fn lay_out_at(boxes: [DrawnBox], width: Pixels) -> LaidOut {
  place(division.divide(boxes, gap), 0, width)
}

fn place(take root: Node, page_margin: Pixels, width: Pixels) -> LaidOut {
  placed = placement.place_page(root, page_margin, width) else panic("the page fits")
  LaidOut { root, width, boxes: placed.placement.boxes }
}

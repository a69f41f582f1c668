// Explains why there's no reading order.
import graph { Graph }
import ./matching { MatchedBox }
import ./order { must_precede }

// A layout has `first` above `second`, or else to its left. `first` is drawn at `line`.
pub data Demand { layout: Int, line: Int, first: Text, second: Text, is_above: Bool }

pub data Conflict {
  // Each demand's second box is the next one's first, and the last leads back to the start. With
  // any of these boxes left out, the rest of them could be ordered.
  circle: List<Demand>,
  // The boxes on other such circles that are linked to this one.
  also_involved: List<Text>,
}

// Returns one conflict for each knot of boxes, since one misplaced box can contradict many others.
pub fn find(boxes: [MatchedBox]) -> List<Conflict> {
  claim result.all(conflict => is_circle(conflict.circle, boxes))

  precedes = Graph.of(boxes, (edges, first) => {
    for index, second in boxes {
      if must_precede(first, second) { edges.add(index) }
    }
  })

  knots = precedes.strongly_connected_components().to_lists().filter(knot => knot.size > 1)
  knots.map(knot => knot.sorted()).sorted().map(knot => {
    circle = tight_circle(precedes, knot[0])
    Conflict {
      circle: List.filled_by(circle.size, at => {
        demand(boxes[circle[at]], boxes[circle[(at + 1) % circle.size]])
      }),
      also_involved: others_needed(boxes, knot, circle).map(box => boxes[box].name),
    }
  })
}

spec fn is_circle(circle: [Demand], boxes: [MatchedBox]) -> Bool {
  every at, link in circle {
    link.second == circle[(at + 1) % circle.size].first and any first in boxes {
      any second in boxes { link.is_about(first, second) }
    }
  }
}

spec fn Demand.is_about(self, first: MatchedBox, second: MatchedBox) -> Bool {
  @first == first.name
    and @second == second.name
    and first.spots.get(@layout) is some(some(a))
    and second.spots.get(@layout) is some(some(b))
    and a.rank < b.rank
    and a.down.start < b.down.end
    and @line == a.line
}

// The shortest circle through one box may have a smaller circle among its other boxes, and would
// then blame a box that isn't needed for the contradiction.
fn tight_circle(precedes: Graph, start: Int) -> List<Int> {
  var circle = circle_through(precedes, start)
  loop {
    others = circle.map(box => circle_through(precedes, box))
    circle = others.first_where(other => other.size < circle.size) else return circle
  }
}

fn circle_through(precedes: Graph, start: Int) -> List<Int> {
  var path = precedes.shortest_path(start, box => box == start)
    else panic("every box in a knot is on a circle")
  path.pop()
  path
}

// A knot also holds boxes that just lie between those at fault. This keeps the ones that are on a
// tight circle, which is one with no smaller circle among its boxes.
fn others_needed(boxes: [MatchedBox], knot: [Int], circle: [Int]) -> List<Int> {
  var suspects = copy knot
  for box in knot {
    if circle.has(box) { continue }

    others = suspects.filter(other => other != box)
    var tried = Set<Trail>()

    // No tight circle has a box that's cleared here, so later searches can leave it out.
    if not leads_back(boxes, box, Trail { last: box, free: others }, edit tried) {
      suspects = others
    }
  }

  suspects.filter(box => not circle.has(box))
}

// Part of a circle. `free` has the boxes that it can go on to and stay tight: none that an earlier
// box precedes, and none that precedes a box after the start.
data Trail { last: Int, free: List<Int> }

// A box's shortest circle may not be tight though a longer one is, so this tries every trail. Those
// are short unless there are very many layouts.
fn leads_back(boxes: [MatchedBox], start: Int, trail: Trail, edit tried: Set<Trail>) -> Bool {
  steps = trail.free.filter(box => must_precede(boxes[trail.last], boxes[box]))
  if steps.any(step => must_precede(boxes[step], boxes[start])) { return true }

  beyond = trail.free.filter(box => not must_precede(boxes[trail.last], boxes[box]))
  for step in steps {
    free = beyond.filter(box => not must_precede(boxes[box], boxes[step]))
    if not free.any(box => must_precede(boxes[box], boxes[start])) { continue }

    longer = Trail { last: step, free }
    if tried.add(longer) and leads_back(boxes, start, longer, edit tried) { return true }
  }

  false
}

fn demand(first: MatchedBox, second: MatchedBox) -> Demand {
  claim result.is_about(first, second)

  layout = order.demanding_layout(first, second) else panic("a circle follows demands")
  (some(a), some(b)) =
    (first.spots[layout], second.spots[layout]) else panic("a layout has the boxes that it orders")
  Demand {
    layout,
    line: a.line,
    first: first.name,
    second: second.name,
    is_above: a.down.end <= b.down.start,
  }
}

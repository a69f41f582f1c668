// Looks for one reading order that respects every layout. Boxes are known by their indexes.
import ./matching { MatchedBox, Spot }

// Rows are read from the left and columns from the top. But a box needn't come before one in a
// later column that's drawn wholly above it.
fn comes_before(first: Spot?, second: Spot?) -> Bool {
  first is some(a) and second is some(b) and a.rank < b.rank and a.down.start < b.down.end
}

// The narrowest layout in which `first` has to be read before `second`.
pub fn demanding_layout(first: MatchedBox, second: MatchedBox) -> Int? {
  for layout, spot in first.spots {
    if second.spots.get(layout) is some(other) and comes_before(spot, other) { return layout }
  }

  none
}

pub fn must_precede(first: MatchedBox, second: MatchedBox) -> Bool {
  demanding_layout(first, second) is not none
}

pub spec fn is_reading_order(boxes: [MatchedBox], order: [Int]) -> Bool {
  order.size == boxes.size
    and order.all(box => 0 <= box < boxes.size)
    and (every box in 0..boxes.size { order.has(box) })
    and every i in 0..order.size {
      every j in 0..i {
        order[i] != order[j] and not blocks(boxes, order[i], order[j])
      }
    }
}

spec fn blocks(boxes: [MatchedBox], a: Int, b: Int) -> Bool {
  0 <= a < boxes.size and 0 <= b < boxes.size and must_precede(boxes[a], boxes[b])
}

// Where there's a choice, the box with the lowest index comes next.
pub fn find(boxes: [MatchedBox]) -> List<Int>? {
  claim if result is some(order) { is_reading_order(boxes, order) }
  claim if result is none {
    every order: List<Int> { not is_reading_order(boxes, order) }
  }

  var order = List<Int>(), unread = List.filled_by(boxes.size, box => Int(box))

  // For each box, the number of unread boxes that have to come before it.
  var blockers = boxes.map(box => Int(unread.count(other => must_precede(boxes[other], box))))
  while not unread.is_empty() {
    invariant every i in 0..unread.size {
      every j in 0..i { unread[j] < unread[i] }
    }

    invariant every box in 0..boxes.size { order.has(box) != unread.has(box) }
    invariant every box in 0..boxes.size {
      blockers[box] == unread.count(other => blocks(boxes, other, box))
    }

    invariant every done in order {
      every other in unread { not blocks(boxes, other, done) }
    }

    invariant every i in 0..order.size {
      every j in 0..i {
        order[i] != order[j] and not blocks(boxes, order[i], order[j])
      }
    }

    at = unread.find_where(box => blockers[box] == 0) else {
      prove every other: List<Int> { not is_reading_order(boxes, other) } by {
        no_order_if_all_blocked(boxes, unread, other)
      }

      return none
    }

    prove every other in unread { not blocks(boxes, other, unread[at]) }
    next = unread.remove(at)
    order.push(next)
    for index, box in boxes {
      invariant blockers.size == boxes.size

      if must_precede(boxes[next], box) { blockers[index] -= 1 }
    }
  }

  order
}

// If each of some boxes is blocked by another of them, none can be the first of them to be read.
proof fn no_order_if_all_blocked(boxes: [MatchedBox], stuck: [Int], order: [Int]) {
  require stuck.size > 0
  require every box in stuck { stuck.any(other => blocks(boxes, other, box)) }
  claim not is_reading_order(boxes, order)

  if not is_reading_order(boxes, order) { return }
  prove order.has(stuck[0])
  first = order.find_where(box => stuck.has(box)) else return
  blocker = stuck.first_where(other => blocks(boxes, other, order[first])) else return
  prove order.has(blocker)
  later = order.find(blocker) else return
  prove later > first  // So the order has a box ahead of one that has to precede it.
}

// What a reading order has to be, in the boxes' names. Only claims use this.
import ./division
import ./drawing { DrawnBox, has_distinct_names }
import ./matching { MatchedBox, are_matched, draws, is_in_place }
import ./order { is_reading_order, must_precede }

// Takes each layout's boxes by rank. The order has each of their names once, and no others.
pub spec fn is_order_for(names: [Text], layouts: [List<DrawnBox>]) -> Bool {
  names.all_distinct(name => name)
    and names.all(name => layouts.any(boxes => draws(boxes, name)))
    and layouts.all(boxes => boxes.all(box => names.has(box.name)) and respects(names, boxes))
}

// Boxes are read by rank, though one needn't come before another that's drawn wholly above it.
pub spec fn respects(names: [Text], ranked: [DrawnBox]) -> Bool {
  every j, later in ranked {
    every earlier in ranked[..j] {
      later.area.down.end <= earlier.area.down.start or is_read_before(names, earlier, later)
    }
  }
}

pub spec fn is_read_before(names: [Text], first: DrawnBox, second: DrawnBox) -> Bool {
  every i, one in names {
    every j, other in names {
      if one == first.name and other == second.name { i < j }
    }
  }
}

// This looks only at the drawing, and not at how it's divided or ranked.
pub spec fn follows_drawing(names: [Text], boxes: [DrawnBox]) -> Bool {
  every first in boxes {
    every second in boxes {
      (a, b) = (first.area, second.area)
      is_above =
        a.across.overlaps(b.across) and a.down.start < a.down.end <= b.down.start < b.down.end
      is_left =
        a.down.overlaps(b.down) and a.across.start < a.across.end <= b.across.start < b.across.end
      if is_above or is_left { is_read_before(names, first, second) }
    }
  }
}

pub proof fn ranks_follow_drawing(names: [Text], ranked: [DrawnBox], boxes: [DrawnBox]) {
  require is_permutation(ranked, boxes) and division.is_in_drawn_order(ranked)
  require respects(names, ranked)
  claim follows_drawing(names, boxes)
}

// An order that the search finds for the matched boxes is one for the layouts.
pub proof fn names_are_in_order(
  matched: [MatchedBox],
  layouts: [List<DrawnBox>],
  found: [Int],
  names: [Text],
) {
  require are_matched(matched, layouts) and layouts.all(boxes => has_distinct_names(boxes))
  require is_reading_order(matched, found)
  require names.size == found.size and every at, box in found { names[at] == matched[box].name }
  claim is_order_for(names, layouts)
}

// If the search finds no order for the matched boxes, there's none for the layouts.
pub proof fn no_order_of_names(
  matched: [MatchedBox],
  layouts: [List<DrawnBox>],
  names: List<Text>,
) {
  require are_matched(matched, layouts)
  require every found: List<Int> { not is_reading_order(matched, found) }
  claim not is_order_for(names, layouts)

  if not is_order_for(names, layouts) { return }
  found = names.map(name => matched.find_where(box => box.name == name) else 0)

  // The names stand for all the matched boxes, once each.
  prove found.all_distinct(box => box) and every box in 0..matched.size { found.has(box) }
  pigeonhole_in_range(found, box => box, 0, matched.size)
  pigeonhole(range_list(0, matched.size), box => box, found)
  prove every i in 0..found.size {
    every j in 0..i { not must_precede(matched[found[i]], matched[found[j]]) }
  } by {
    demand_is_met(matched[found[i]], matched[found[j]], layouts, names, i, j)
  }

  prove is_reading_order(matched, found)  // But the search has shown that there's none.
}

proof fn demand_is_met(
  first: MatchedBox,
  second: MatchedBox,
  layouts: [List<DrawnBox>],
  names: [Text],
  i: Int,
  j: Int,
) {
  require is_in_place(first, layouts) and is_in_place(second, layouts)
  require layouts.all(boxes => respects(names, boxes))
  require 0 <= j < i < names.size and names[i] == first.name and names[j] == second.name
  claim not must_precede(first, second)
}

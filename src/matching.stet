// Matches boxes across the layouts by name. Layouts are numbered from the narrowest.
import ./drawing { DrawnBox }
import ./geometry { Span }
import ./wireframe { Presence }

// Where a layout has a box.
pub data Spot {
  rank: Int,   // its position, if the layout's rows and columns are taken in turn
  down: Span,  // the rows of the drawing that it covers
  line: Int,   // where its top edge is in the file
}

// `spots` has an entry for each layout.
pub data MatchedBox { name: Text, spots: List<Spot?> }

// Takes each layout's boxes by rank. Returns those of the narrowest layout first, line by line, and
// then those that each wider one adds.
pub fn match_boxes(layouts: [List<DrawnBox>]) -> List<MatchedBox> {
  claim are_matched(result, layouts)

  var matched = Map<Text, MatchedBox>()
  for layout, boxes in layouts {
    invariant every name, box in matched { box.name == name and is_in_place(box, layouts) }
    invariant every done in 0..layout {
      every box in layouts[done] { has_spot(matched.get(box.name), done) }
    }

    for box in boxes.sorted_by(each => (each.area.down.start, each.area.across.start)) {
      if not matched.has(box.name) {
        matched[box.name] = MatchedBox { name: box.name, spots: List.filled(layouts.size, none) }
      }
    }

    for rank, box in boxes {
      invariant every name, each in matched { each.name == name and is_in_place(each, layouts) }
      invariant every done in 0..layout {
        every each in layouts[done] { has_spot(matched.get(each.name), done) }
      }

      invariant every each in boxes[..rank] { has_spot(matched.get(each.name), layout) }

      matched[box.name].spots[layout] = Spot { rank, down: box.area.down, line: box.line }
    }
  }

  matched.values()
}

// Each name that's drawn is matched once, with a spot in each layout that draws it.
pub spec fn are_matched(matched: [MatchedBox], layouts: [List<DrawnBox>]) -> Bool {
  matched.all_distinct(box => box.name)
    and matched.all(box => is_in_place(box, layouts))
    and every layout, boxes in layouts {
      every box in boxes {
        matched.any(each => each.name == box.name and has_spot(each, layout))
      }
    }
}

// Some layout draws the box, and its spots are where the layouts really have it.
pub spec fn is_in_place(box: MatchedBox, layouts: [List<DrawnBox>]) -> Bool {
  box.spots.size == layouts.size
    and layouts.any(boxes => draws(boxes, box.name))
    and every layout, boxes in layouts {
      if box.spots[layout] is some(spot) {
        boxes.get(spot.rank) is some(drawn)
          and drawn.name == box.name
          and drawn.area.down == spot.down
          and drawn.line == spot.line
      }
    }
}

spec fn has_spot(box: MatchedBox?, layout: Int) -> Bool {
  box is some(found) and 0 <= layout < found.spots.size and found.spots[layout] is not none
}

pub data Missing { name: Text, layout: Int }

pub fn find_missing(layouts: [List<DrawnBox>], declared: Map<Text, Presence>) -> List<Missing> {
  claim every name: Text {
    every layout in 0..layouts.size {
      result.has(Missing { name, layout })
        == (is_required(name, layouts, declared) and not draws(layouts[layout], name))
    }
  }

  required = required_names(layouts, declared)
  var missing = List<Missing>()
  for layout, boxes in layouts {
    invariant every name: Text {
      every other in 0..layouts.size {
        missing.has(Missing { name, layout: other })
          == (other < layout and required.has(name) and not draws(layouts[other], name))
      }
    }

    missing.append(missing_from(layout, boxes, required))
  }

  missing
}

pub spec fn is_required(
  name: Text,
  layouts: [List<DrawnBox>],
  declared: Map<Text, Presence>,
) -> Bool {
  match declared.get(name) {
    some(presence) => presence is :required
    none => layouts.any(boxes => draws(boxes, name))
  }
}

pub spec fn draws(boxes: [DrawnBox], name: Text) -> Bool { boxes.any(box => box.name == name) }

fn required_names(layouts: [List<DrawnBox>], declared: Map<Text, Presence>) -> Set<Text> {
  claim every name: Text { result.has(name) == is_required(name, layouts, declared) }

  var names = Set.of(declared.keys())
  for at, boxes in layouts {
    invariant every name: Text {
      names.has(name) == (declared.has(name) or layouts[..at].any(done => draws(done, name)))
    }

    names.add_all(names_of(boxes))
  }

  names.retain(name => declared.get(name) is not some(:optional))
  names
}

fn missing_from(layout: Int, boxes: [DrawnBox], required: Set<Text>) -> List<Missing> {
  claim every missing: Missing {
    result.has(missing)
      == (missing.layout == layout
        and required.has(missing.name)
        and not draws(boxes, missing.name))
  }

  required.difference(names_of(boxes)).keys().map(name => Missing { name, layout })
}

fn names_of(boxes: [DrawnBox]) -> Set<Text> {
  claim every name: Text { result.has(name) == draws(boxes, name) }

  Set.of(boxes.map(box => box.name))
}

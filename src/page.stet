// Compiles a wireframe into a page, which can be laid out on any screen.
import ./conflicts { Conflict }
import ./division
import ./matching
import ./mistake { Mistake }
import ./order
import ./placement { PlacedBox, Placement }
import ./tree { Node }
import ./wireframe { Layout, Wireframe }
import ./words { Pixels }

pub data Version { layout: Layout, root: Node }

pub fn Version.least_width(self) -> Int { placement.least_width(@root, @layout.margin) }

pub type Page {
  pub readonly reading_order: List<Text>,
  pub readonly versions: List<Version>,  // the narrowest first
}

pub data Rejected { mistakes: List<Mistake> }

pub fn compile(source: Wireframe) -> Page {
  require not source.layouts.is_empty()
  claim if succeeds { has_every_required_box(source) }

  var mistakes = missing_boxes(source), versions = List<Version>()
  for layout in source.layouts {
    root = division.divide(layout.boxes, layout.gap) catch interlocked {
      names = interlocked.names.join(", ")
      mistakes.push(mistake_in(layout, "has boxes that no straight cut can separate: {names}"))
      continue
    }

    version = Version { layout, root }
    needed = version.least_width()
    if needed > layout.width {
      mistakes.push(mistake_in(layout, "starts at {layout.width} px, but needs {needed} px"))
    }

    versions.push(version)
  }

  // A drawing that can't be divided has no reading order to compare.
  if versions.size < source.layouts.size { fail Rejected { mistakes } }

  boxes = matching.match_boxes(versions.map(version => version.root.boxes()))
  found = order.find(boxes) else {
    mistakes.append(conflicts.find(boxes).map(conflict => explain(conflict, source.layouts)))
    fail Rejected { mistakes }
  }

  if not mistakes.is_empty() { fail Rejected { mistakes } }
  Page { reading_order: found.map(box => boxes[box].name), versions }
}

pub spec fn has_every_required_box(source: Wireframe) -> Bool {
  drawings = source.layouts.map(layout => layout.boxes)
  every name: Text {
    every boxes in drawings {
      if matching.is_required(name, drawings, source.declared) { matching.draws(boxes, name) }
    }
  }
}

fn missing_boxes(source: Wireframe) -> List<Mistake> {
  claim if result.is_empty() { has_every_required_box(source) }

  found = matching.find_missing(source.layouts.map(layout => layout.boxes), source.declared)
  found.map(missing => {
    mistake_in(source.layouts[missing.layout], "is missing the required box {missing.name}")
  })
}

fn mistake_in(layout: Layout, complaint: Str) -> Mistake {
  Mistake { line: layout.line, message: "layout {layout.name} {complaint}" }
}

fn explain(conflict: Conflict, layouts: [Layout]) -> Mistake {
  names = conflict.circle.map(demand => demand.first).join(", ")
  var message = "the layouts contradict each other on the reading order of {names}"
  for demand in conflict.circle {
    layout = layouts[demand.layout].name
    relation = if demand.is_above { "above" } else { "left of" }
    message += "\n  {layout} has {demand.first} {relation} {demand.second} (line {demand.line})"
  }

  if not conflict.also_involved.is_empty() {
    message += "\n  linked contradictions also involve {conflict.also_involved.join(", ")}"
  }

  Mistake { line: conflict.circle[0].line, message }
}

pub data Screen { width: Pixels, height: Int, layout: Text, placement: Placement }
pub data TooNarrow { width: Pixels, layout: Text, needed: Int }

// Uses the widest layout that starts at or below `width`, or else the narrowest.
pub fn Page.screen(self, width: Pixels) -> Screen {
  claim if succeeds { placement.is_sound(result.placement) }

  version = @versions.last_where(each => each.layout.width <= width) else @versions[0]
  Version { layout, root } = version
  placed = placement.place_page(root, layout.margin, width)
    else fail TooNarrow { width, layout: layout.name, needed: version.least_width() }
  height = placement.page_height(root, layout.margin)
  Screen { width, height, layout: layout.name, placement: placed }
}

pub fn Page.in_reading_order(self, boxes: [PlacedBox]) -> List<PlacedBox> {
  var positions = Map<Text, Int>()
  for position, name in @reading_order { positions[name] = position }
  boxes.sorted_by(box => positions[box.drawn.name])
}

// Compiles a wireframe into a page, which can be laid out on any screen.
import ./conflicts { Conflict }
import ./division
import ./drawing { DrawnBox, has_distinct_names }
import ./matching { Missing }
import ./mistake { Mistake }
import ./order
import ./order_rules { follows_drawing, is_order_for }
import ./placement { PlacedBox, Placement }
import ./row_rules
import ./tree { Node, boxes_in, is_spaced }
import ./wireframe { Layout, Wireframe }
import ./words { Pixels }

pub type Version { pub readonly layout: Layout, pub readonly root: Node }
  // The tree has each drawn box once, in the order that they're drawn, and the layout's gaps.
  claim is_permutation(boxes_in(@root), @layout.boxes)
  claim has_distinct_names(@layout.boxes) and division.is_in_drawn_order(boxes_in(@root))
  claim is_spaced(@root, @layout.gap)

fn Version.new(take layout: Layout) -> Version {
  proved require has_distinct_names(layout.boxes)
  claim if succeeds { result.is_made_of(old layout) }
  claim every version: Version {
    if version.is_made_of(old layout) { succeeds and result == version }
  }

  root = division.divide(layout.boxes, layout.gap)
  Version { layout, root }
}

pub fn Version.least_width(self) -> Int { placement.least_width(@root, @layout.margin) }

spec fn Version.fits(self, width: Int) -> Bool {
  @root.sizing.width.least + 2 * @layout.margin <= width
}

pub type Page {
  pub readonly reading_order: List<Text>,
  pub readonly versions: List<Version>,  // the narrowest first
}
  claim @versions.size > 0 and wireframe.are_by_width(@versions.map(version => version.layout))
  claim every version in @versions { version.fits(version.layout.width) }
  claim is_order_for(@reading_order, ranked(@versions))

  // No box is read after one that's drawn directly below it, or directly to its right.
  claim every version in @versions { follows_drawing(@reading_order, version.layout.boxes) }

spec fn ranked(versions: [Version]) -> [List<DrawnBox>] {
  versions.map(version => boxes_in(version.root))
}

spec fn Page.is_made_of(self, layouts: [Layout]) -> Bool { are_made_of(@versions, layouts) }

spec fn are_made_of(versions: [Version], layouts: [Layout]) -> Bool {
  versions.size == layouts.size
    and every at, version in versions { version.is_made_of(layouts[at]) }
}

spec fn Version.is_made_of(self, layout: Layout) -> Bool {
  @layout == layout
    and layout.boxes.size > 0
    and division.divide(layout.boxes, layout.gap) returns root
    and root == @root
}

pub data Rejected { mistakes: List<Mistake> }

pub fn compile(source: Wireframe) -> Page {
  require not source.layouts.is_empty()
  proved require wireframe.are_by_width(source.layouts)
  proved require source.layouts.all(layout => has_distinct_names(layout.boxes))
  claim if succeeds { has_every_required_box(source) }
  claim if succeeds { result.is_made_of(source.layouts) }

  // Nothing is refused without cause: if the layouts make any Page at all, they compile.
  claim every other: Page {
    if has_every_required_box(source) and other.is_made_of(source.layouts) { succeeds }
  }

  var mistakes = missing_boxes(source), versions = List<Version>()
  for at, layout in source.layouts {
    invariant if versions.size == at { are_made_of(versions, source.layouts[..at]) }

    invariant every other: Page {
      if has_every_required_box(source) and other.is_made_of(source.layouts) {
        mistakes.is_empty() and versions == other.versions[..at]
      }
    }

    invariant if mistakes.is_empty() { versions.all(version => version.fits(version.layout.width)) }

    version = Version(layout) catch interlocked {
      names = interlocked.names.join(", ")
      mistakes.push(mistake_in(layout, "has boxes that no straight cut can separate: {names}"))
      continue
    }

    needed = version.least_width()
    if needed > layout.width {
      mistakes.push(mistake_in(layout, "starts at {layout.width} px, but needs {needed} px"))
    }

    versions.push(version)
  }

  // A drawing that can't be divided has no reading order to compare.
  if versions.size < source.layouts.size { fail Rejected { mistakes } }

  reading_order = find_order(versions) catch contradicted {
    mistakes.append(contradicted.conflicts.map(conflict => explain(conflict, source.layouts)))
    fail Rejected { mistakes }
  }

  if not mistakes.is_empty() { fail Rejected { mistakes } }
  prove every version in versions { follows_drawing(reading_order, version.layout.boxes) } by {
    order_rules.ranks_follow_drawing(reading_order, boxes_in(version.root), version.layout.boxes)
  }

  Page { reading_order, versions }
}

data Contradicted { conflicts: List<Conflict> }

fn find_order(versions: [Version]) -> List<Text> {
  claim if succeeds { is_order_for(result, ranked(versions)) }
  claim if fails {
    every names: List<Text> { not is_order_for(names, ranked(versions)) }
  }

  boxes = matching.match_boxes(versions.map(version => version.root.boxes()))
  found = order.find(boxes) else {
    prove every names: List<Text> { not is_order_for(names, ranked(versions)) } by {
      order_rules.no_order_of_names(boxes, ranked(versions), names)
    }

    fail Contradicted { conflicts: conflicts.find(boxes) }
  }

  names = found.map(box => boxes[box].name)
  proof order_rules.names_are_in_order(boxes, ranked(versions), found, names)
  names
}

pub spec fn has_every_required_box(source: Wireframe) -> Bool {
  drawings = source.layouts.map(layout => layout.boxes)
  every name: Text {
    every boxes in drawings {
      if matching.is_required(name, drawings, source.declared) { matching.draws(boxes, name) }
    }
  }
}

fn missing_boxes(source: Wireframe) -> List<Mistake> {
  claim result.is_empty() == has_every_required_box(source)

  found = matching.find_missing(source.layouts.map(layout => layout.boxes), source.declared)
  prove if found.first() is some(first) {
    found.has(Missing { name: first.name, layout: first.layout })
      and not has_every_required_box(source)
  }

  found.map(missing => {
    mistake_in(source.layouts[missing.layout], "is missing the required box {missing.name}")
  })
}

fn mistake_in(layout: Layout, complaint: Str) -> Mistake {
  Mistake { line: layout.line, message: "layout {layout.name} {complaint}" }
}

fn explain(conflict: Conflict, layouts: [Layout]) -> Mistake {
  names = conflict.circle.map(demand => demand.first).join(", ")
  var message = "the layouts contradict each other on the reading order of {names}"
  for demand in conflict.circle {
    layout = layouts[demand.layout].name
    relation = if demand.is_above { "above" } else { "left of" }
    message += "\n  {layout} has {demand.first} {relation} {demand.second} (line {demand.line})"
  }

  if not conflict.also_involved.is_empty() {
    message += "\n  linked contradictions also involve {conflict.also_involved.join(", ")}"
  }

  Mistake { line: conflict.circle[0].line, message }
}

pub data Screen { width: Pixels, height: Int, layout: Text, placement: Placement }
pub data TooNarrow { width: Pixels, layout: Text, needed: Int }

// Uses the widest layout that starts at or below `width`, or else the narrowest.
pub fn Page.screen(self, width: Pixels) -> Screen {
  claim any version in @versions {
    @is_for(version, width)
      and if version.fits(width) { succeeds and result.shows(version, width) } else { fails }
  }

  // Only a screen that's under every layout's width can be too narrow.
  claim if @versions.any(version => version.layout.width <= width) { succeeds }

  version = @versions.last_where(each => each.layout.width <= width) else @versions[0]
  Version { layout, root } = version
  page_width = min(width, layout.max_width else width)
  left = (width - page_width).ceil_div(2)
  placed = placement.place_page(root, layout.margin, page_width, left)
    else fail TooNarrow { width, layout: layout.name, needed: version.least_width() }
  Screen { width, height: placed.height, layout: layout.name, placement: placed.placement }
}

spec fn Page.is_for(self, version: Version, width: Int) -> Bool {
  start = version.layout.width
  if start <= width {
    @versions.all(other => not (start < other.layout.width <= width))
  } else {
    @versions.all(other => start <= other.layout.width)
  }
}

// Each drawn box is there once, at its size and inside the margins, and each row adds up.
spec fn Screen.shows(self, version: Version, width: Int) -> Bool {
  (layout, root) = (version.layout, version.root)
  margin = layout.margin

  // The pixels past the page's maximum are split between its sides, with an odd one on the left.
  spare = if layout.max_width is some(most) and most < width { width - most } else { 0 }
  (left, right) = (spare - spare / 2 + margin, width - spare / 2 - margin)
  @width == width
    and @layout == layout.name
    and (if root.sizing.height.rule is :pixels(pixels) { @height == pixels + 2 * margin })
    and is_permutation(@placement.boxes.map(box => box.drawn), layout.boxes)
    and placement.is_sound(@placement)
    and placement.keeps_gap(@placement, layout.gap)
    and row_rules.fills(root, left, right, @placement)
    and @placement.rows.size == row_rules.row_count(root)
    and every box in @placement.boxes {
      left <= box.area.across.start
        and box.area.across.end <= right
        and margin <= box.area.down.start
        and box.area.down.end <= @height - margin
    }
}

pub fn Page.in_reading_order(self, boxes: [PlacedBox]) -> List<PlacedBox> {
  claim is_permutation(result, boxes)
  claim every j in 0..result.size {
    every i in 0..j {
      not order_rules.is_read_before(@reading_order, result[j].drawn, result[i].drawn)
    }
  }

  var positions = Map<Text, Int>()
  for position, name in @reading_order {
    invariant every done, at in positions { 0 <= at < position and @reading_order[at] == done }

    positions[name] = position
  }

  boxes.sorted_by(box => positions[box.drawn.name])
}

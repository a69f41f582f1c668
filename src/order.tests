import ./sketches { random_grid, ranked_boxes, sketched_boxes }

fn order_of(grids: [Str]) -> Text? {
  boxes = matching.match_boxes(ranked_boxes(grids))
  (try find(boxes)).map(box => boxes[box].name).join("")
}

test "rows are read from the left, and columns from the top" {
  expect order_of(["dc/ba"]) == "dcba"
  expect order_of(["a/b/c/d", "ab/cd", "abcd"]) == "abcd"
  expect order_of(["a/c/b/d", "ab/cd"]) is none
}

test "a sidebar can come after the story beside it, or later, but not before" {
  desktop = "as/at/bt/ct"
  expect order_of(["a/s/b/c/t", desktop]) == "asbct"
  expect order_of(["a/b/c/s/t", desktop]) == "abcst"
  expect order_of(["s/a/b/c/t", desktop]) is none
  expect order_of(["a/s/b/t/c", desktop]) is none
}

test "a sidebar can't come last if it's on the left, or level with the stories" {
  expect order_of(["a/c/S", "aS/c."]) == "acS"
  expect order_of(["a/c/S", "Sa/.c"]) is none
  expect order_of(["a/c/S/T", "aS/cT"]) is none
}

test "a choice follows the narrowest drawing, unless a wider one decides it" {
  expect order_of(["as/at/bt"]) == "asbt"
  expect order_of(["as/at/bt", "abst"]) == "abst"
}

test "a box that only a wider layout has is read in its place" {
  expect order_of(["a/b", "xx/ab", "ayb"]) == "xayb"
}

test "no box is read after one that's directly below it or to its right" (seed: u64) {
  grid = random_grid(seed)
  order = order_of([grid]) else panic("one layout can't contradict itself")
  boxes = sketched_boxes(grid).sorted_by(box => order.bytes.find_or_end(box.name[0]))
  expect boxes.map(box => box.name).join("") == order
  for at, later in boxes {
    for earlier in boxes[..at] {
      (a, b) = (earlier.area, later.area)
      if a.across.overlaps(b.across) { expect a.down.end <= b.down.start }
      if a.down.overlaps(b.down) { expect a.across.end <= b.across.start }
    }
  }
}

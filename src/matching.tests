import server/scenarios
import ./commands { expect_refusal }
import ./sketches { ranked_boxes }

test "boxes are matched by name, and listed as the narrowest layout draws them" {
  matched = match_boxes(ranked_boxes(["ab/cb", "dca"]))
  expect matched.map(box => "{box.name} {box.spots.map(spot => spot?.rank else -1)}")
    == ["a [0, 2]", "b [2, -1]", "c [1, 1]", "d [-1, 0]"]
}

fn missing(grids: [Str], declared: [(Text, Presence)]) -> List<Text> {
  find_missing(ranked_boxes(grids), Map.of_pairs(declared)).map(it => "{it.name}{it.layout}")
}

test "every box is required in every layout, unless it's optional" {
  expect missing(["ab", "ba"], []).is_empty()
  expect missing(["ab", "a", "ac"], []) == ["c0", "b1", "c1", "b2"]
  expect missing(["ab", "a", "ac"], [("b", :optional), ("z", :optional)]) == ["c0", "c1"]
}

test "a box that's declared required is missed even if no layout has it" {
  expect missing(["a", "a"], [("z", :required)]) == ["z0", "z1"]
}

test "a required box that no layout has is refused" with scenarios {
  source = """
    required masthead
    layout phone 320
    +~~~~~~~~~~~~+
    | lead h=240 |
    +~~~~~~~~~~~~+
    """
  expect_refusal(source, "stdin:2: layout phone is missing the required box masthead")
}

import random
import ./sketches { random_grid, ranked_boxes }

fn conflicts_in(grids: [Str]) -> List<Text> {
  find(matching.match_boxes(ranked_boxes(grids))).map(conflict => {
    demands = conflict.circle.map(it => {
      "{it.layout}:{it.first}{if it.is_above { "/" } else { "" }}{it.second}"
    })

    (demands + conflict.also_involved).join(" ")
  })
}

test "only the boxes that were swapped are named" {
  expect conflicts_in(["a/b/c/d", "aa/cb/dd"]) == ["0:b/c 1:cb"]
}

test "separate contradictions are all reported" {
  expect conflicts_in(["a/b/c/d/e", "ba/cc/ed"]) == ["0:a/b 1:ba", "0:d/e 1:ed"]
}

test "three layouts can contradict each other though no two do" {
  expect conflicts_in(["a/b", "bc", "ca"]) == ["0:a/b 1:bc 2:ca"]
}

test "a box that jumps over others is one conflict" {
  expect conflicts_in(["a/b/c/d", "dabc"]) == ["0:a/d 1:da b c"]
}

test "a box that's only drawn between the boxes at fault isn't named" {
  expect conflicts_in(["a/x/b", "b/a"]) == ["0:a/b 1:b/a"]
  expect conflicts_in(["a/x/b", "axb", "ba"]) == ["0:a/b 2:ba"]
  expect conflicts_in(["a/x/b", "bc", "ca"]) == ["0:a/b 1:bc 2:ca"]
}

test "a circle with a smaller one inside it is cut down" {
  expect conflicts_in(["ab", "bc", "cb", "ca"]) == ["1:bc 2:cb"]
}

test "a box is named for a long circle, though its shortest has a smaller one inside" {
  expect conflicts_in(["ab", "bc", "cb", "ca", "ad", "de", "ef", "fa"]) == ["1:bc 2:cb a d e f"]
}

// Tries every way to arrange the boxes.
fn can_be_ordered(boxes: [MatchedBox]) -> Bool {
  boxes.is_empty() or boxes.any(first => {
    rest = boxes.filter(box => box.name != first.name)
    not rest.any(box => order.must_precede(box, first)) and can_be_ordered(rest)
  })
}

test "the boxes named can't be ordered, and each is needed for that" (seeds: [u64; 4]) {
  letters = ["abc.", "cdE.", "Efa.", "bdf.."]
  grids = List.filled_by(4, at => random_grid(seeds[at], letters[at]))
  boxes = matching.match_boxes(ranked_boxes(grids.map(grid => grid[..])))
  conflicts = find(boxes)
  expect conflicts.is_empty() == can_be_ordered(boxes)
  expect conflicts.is_empty() == (order.find(boxes) is not none)

  var named = Set<Text>()
  for conflict in conflicts {
    blamed = boxes.filter(box => conflict.circle.any(it => it.first == box.name))
    expect blamed.size == conflict.circle.size and not can_be_ordered(blamed)
    for spared in blamed { expect can_be_ordered(blamed.filter(box => box != spared)) }
    named.extend(blamed.map(box => box.name) + conflict.also_involved)
  }

  expect can_be_ordered(boxes.filter(box => not named.has(box.name)))
}

// The boxes of every group that can't be ordered, but could be without any one of them.
fn responsible_names(boxes: [MatchedBox]) -> List<Text> {
  var groups: List<List<MatchedBox>> = [[]]
  for box in boxes { groups = groups + groups.map(group => group + [box]) }

  least = groups.filter(group => {
    not can_be_ordered(group)
      and group.all(spared => can_be_ordered(group.filter(box => box.name != spared.name)))
  })

  Set.of(least.flat_map(group => group.map(box => box.name))).keys()
}

// A few of the boxes. Layouts that share few boxes make long circles, and fixed boxes make
// sidebars.
fn random_layout(edit rng: random.Rng) -> Text {
  var letters = copy "abcdeFG".bytes
  rng.shuffle(edit letters)
  random_grid(u64(rng.below(1_000_000)), letters[..2 + rng.below(3)].utf8_lossy() + ".")
}

test "a box is named, once, exactly if some contradiction needs it" (seed: u64) {
  var rng = random.new(seed)
  for _ in 0..5 {
    var grids = List<Text>()
    for _ in 0..2 + rng.below(6) { grids.push(random_layout(edit rng)) }

    boxes = matching.match_boxes(ranked_boxes(grids.map(grid => grid[..])))
    named = find(boxes).flat_map(it => it.circle.map(link => link.first) + it.also_involved)
    expect named.sorted() == responsible_names(boxes).sorted()
  }
}

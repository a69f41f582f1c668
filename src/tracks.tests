const gap = Track { least: 10 }

fn stretching(weight: Size, least: Size = 1) -> Track { Track { least, weight, allowance: 10 } }

test "what fixed tracks leave is shared by weight" {
  expect share([stretching(2), gap, stretching(1), gap, Track { least: 300 }], 900)
    == [390, 10, 190, 10, 300]
}

test "odd pixels go to later tracks" {
  expect share([stretching(1), stretching(1), stretching(1)], 101) == [33, 34, 34]
}

test "a minimum changes nothing until it's reached" {
  tracks = [stretching(1, least: 200), stretching(1)]
  expect share(tracks, 500) == [250, 250]
  expect share(tracks, 300) == [200, 100]
  expect share(tracks, 201) == [200, 1]
}

test "holding one track at its minimum can bring another to its own" {
  expect share([stretching(1, least: 90), stretching(1, least: 150), stretching(1)], 300)
    == [90, 150, 60]
}

test "a track that spans two others ends where they do" {
  total = each(100..200)
  thirds = share([stretching(7), gap, stretching(7), gap, stretching(7)], total)
  expect share([stretching(14), gap, stretching(7)], total) == [thirds[..3].sum(), 10, thirds[4]]
}

test "huge sizes and weights don't overflow" {
  expect share([stretching(1 << 40), stretching(1 << 40)], 1 << 50) == [1 << 49, 1 << 49]
}

test "tracks that are over their minimums are in proportion, to a pixel" (
  asked: List<(u8, u8)>,
  spare: u16,
) {
  tracks = asked.map(((weight, least)) => stretching(weight, least)) + [stretching(1)]
  total = tracks.sum(track => track.least) + spare
  sizes = share(tracks, total)
  expect sizes.sum() == total
  for i, track in tracks {
    if sizes[i] == track.least { continue }
    for j, other in tracks {
      expect (sizes[i] + 10 - 1) * other.weight < (sizes[j] + 10 + 1) * track.weight
    }
  }
}

import random

const gap = Track { least: 10 }
const rest = Track { least: 0, takes_rest: true }

fn stretching(weight: Size, least: Size = 1, most: Size? = none) -> Track {
  Track { least, weight, allowance: 10, most }
}

test "what fixed tracks leave is shared by weight" {
  expect share([stretching(2), gap, stretching(1), gap, Track { least: 300 }], 900)
    == [390, 10, 190, 10, 300]
}

test "odd pixels go to later tracks" {
  expect share([stretching(1), stretching(1), stretching(1)], 101) == [33, 34, 34]
}

test "a minimum changes nothing until it's reached" {
  tracks = [stretching(1, least: 200), stretching(1)]
  expect share(tracks, 500) == [250, 250]
  expect share(tracks, 300) == [200, 100]
  expect share(tracks, 201) == [200, 1]
}

test "holding one track at its minimum can bring another to its own" {
  expect share([stretching(1, least: 90), stretching(1, least: 150), stretching(1)], 300)
    == [90, 150, 60]
}

test "a maximum changes nothing until it's reached" {
  tracks = [stretching(1, most: 200), stretching(1)]
  expect share(tracks, 300) == [150, 150]
  expect share(tracks, 401) == [200, 201]
  expect share(tracks, 900) == [200, 700]
}

test "holding one track at its maximum can free another from its minimum" {
  tracks = [stretching(1, most: 100), stretching(1, least: 350), stretching(1)]
  expect share(tracks, 680) == [100, 350, 230]
  expect share(tracks, 881) == [100, 390, 391]
}

test "holding one track at its minimum can free another from its maximum" {
  expect share([stretching(1, most: 150), stretching(1, least: 400), stretching(1)], 600)
    == [100, 400, 100]
}

test "a track that's a fraction past its maximum is held, and passes no fraction on" {
  // Unheld, their shares would be 100.25, 100.25 and 210.5.
  expect share([stretching(1), stretching(1, most: 100), stretching(2)], 411) == [100, 100, 211]
}

test "the last track takes only what no other can" {
  tracks = [stretching(9, most: 100), gap, stretching(1, most: 200), rest]
  expect share(tracks, 309) == [100, 10, 199, 0]
  expect share(tracks, 310) == [100, 10, 200, 0]
  expect share(tracks, 311) == [100, 10, 200, 1]
}

test "a track that spans two others ends where they do" {
  total = each(100..200)
  thirds = share([stretching(7), gap, stretching(7), gap, stretching(7)], total)
  expect share([stretching(14), gap, stretching(7)], total) == [thirds[..3].sum(), 10, thirds[4]]
}

test "huge sizes and weights don't overflow" {
  expect share([stretching(1 << 40), stretching(1 << 40)], 1 << 50) == [1 << 49, 1 << 49]
}

test "tracks that are over their minimums are in proportion, to a pixel" (
  asked: List<(u8, u8)>,
  spare: u16,
) {
  tracks = asked.map(((weight, least)) => stretching(weight, least)) + [stretching(1)]
  total = tracks.sum(track => track.least) + spare
  sizes = share(tracks, total)
  expect sizes.sum() == total
  for i, track in tracks {
    if sizes[i] == track.least { continue }
    for j, other in tracks {
      expect (sizes[i] + 10 - 1) * other.weight < (sizes[j] + 10 + 1) * track.weight
    }
  }
}

// A rate of `pixels` for every `shares`.
data Rate { pixels: Int, shares: Int }

// The track's size at this rate, times `rate.shares`.
fn size_at(track: Track, rate: Rate) -> Int {
  size = max(rate.pixels * track.weight - track.allowance * rate.shares, track.least * rate.shares)
  if track.most is some(most) { min(size, most * rate.shares) } else { size }
}

// Tries every way to hold the tracks, until one gives a rate at which their sizes add up.
fn final_rate(tracks: [Track], total: Int) -> Rate? {
  for choices in 0..3.pow(tracks.size) {
    var rate = Rate { pixels: total, shares: 0 }
    for at, track in tracks {
      match choices / 3.pow(at) % 3 {
        0 => rate.pixels -= track.least
        1 => rate.pixels -= track.most else track.least
        else => rate = Rate {
          pixels: rate.pixels + track.allowance,
          shares: rate.shares + track.weight,
        }
      }
    }

    if rate.shares > 0 and tracks.sum(track => size_at(track, rate)) == total * rate.shares {
      return rate
    }
  }

  none
}

test "all tracks get one rate, and are held only if that takes them past a bound" (seed: u64) {
  var rng = random.new(seed)
  for _ in 0..20 {
    // Small numbers make ties and near misses common.
    scale = [3, 30, 300][rng.below(3)]
    tracks = List.filled_by(1 + rng.below(5), at => {
      least = rng.below(scale)
      Track {
        least,
        weight: rng.below(6) + Int(at == 0),
        allowance: rng.below(3),
        most: if rng.below(4) > 0 { least + rng.below(scale) } else { none },
      }
    })

    total = tracks.sum(track => track.least) + rng.below(scale * tracks.size)
    sizes = share(tracks + [rest], total)
    if final_rate(tracks, total) is some(rate) {
      for count in 0..=tracks.size {
        expect sizes[..count].sum()
          == tracks[..count].sum(track => size_at(track, rate)) / rate.shares
      }
    } else {
      huge = Rate { pixels: 1_000_000, shares: 1 }
      expect sizes[..tracks.size] == tracks.map(track => size_at(track, huge))
    }

    expect sizes.sum() == total
  }
}

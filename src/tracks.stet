// Shares the pixels of a row or a column among the things in it.

// What one box, group or gap asks of its row or column.
pub data Track {
  least: Size,
  // Tracks stretch in proportion to their weights. One that weighs nothing stays at `least`.
  weight: Size = 0,
  // The pixels that a stretching track gives out of its share, for the gap beside it. This is what
  // makes a box that's drawn over two others as wide as both of them and the gap between them.
  allowance: Size = 0,
}

// Returns each track's size.
pub fn share(tracks: [Track], total: Size) -> List<Int> {
  require tracks.sum(track => track.least) <= total
  require tracks.sum(track => track.weight) > 0
  claim result.size == tracks.size and result.sum() == total
  claim every i, track in tracks { track.accepts(result[i]) }

  // A track whose share would be too small is held at its minimum, which leaves less for the rest.
  var settled = copy tracks
  loop {
    invariant settled.sum(track => track.least) <= total
    invariant settled.sum(track => track.weight) > 0

    spare = total - settled.sum(track => track.base())
    whole = settled.sum(track => track.weight)
    starved = settled.find_where(track => track.is_starved(spare, whole))
      else return share_by_weight(settled, spare, whole)

    proof another_stretches(settled, starved, spare, whole)
    settled[starved].weight = 0
  }
}

pub spec fn Track.accepts(self, size: Int) -> Bool {
  if @weight == 0 { size == @least } else { size >= @least }
}

// A track's size before it gets its part of the spare pixels.
fn Track.base(self) -> Int {
  if @weight == 0 { @least } else { -@allowance }
}

fn Track.is_starved(self, spare: Int, whole: Int) -> Bool {
  i128(spare) * @weight < i128(@least - @base()) * whole
}

// Each track passes its fraction of a pixel on to the next, so that rounding loses nothing.
fn share_by_weight(tracks: [Track], spare: Int, whole: Int) -> List<Int> {
  proved require spare >= 0 and whole > 0 and whole == tracks.sum(track => track.weight)
  proved require every track in tracks { not track.is_starved(spare, whole) }
  claim result.size == tracks.size
  claim result.sum() == tracks.sum(track => track.base()) + spare
  claim every i, track in tracks { track.accepts(result[i]) }

  var sizes = List<Int>(), carry: i128 = 0
  for at, track in tracks {
    invariant sizes.size == at and 0 <= carry < whole
    invariant (sizes.sum() - tracks[..at].sum(done => done.base())) * whole + carry
      == spare * tracks[..at].sum(done => done.weight)
    invariant every i in 0..at { tracks[i].accepts(sizes[i]) }

    due = i128(spare) * track.weight + carry
    sizes.push(track.base() + Int(due / whole))
    carry = due % whole
  }

  sizes
}

// The last stretching track is never held, since all the spare pixels would be its own.
proof fn another_stretches(tracks: [Track], starved: Int, spare: Int, whole: Int) {
  require 0 <= starved < tracks.size and whole == tracks.sum(track => track.weight)
  require spare >= tracks.sum(track => track.least) - tracks.sum(track => track.base())
  require spare * tracks[starved].weight < (tracks[starved].least - tracks[starved].base()) * whole
  claim whole > tracks[starved].weight

  sum_without(tracks, starved, track => track.least)
}

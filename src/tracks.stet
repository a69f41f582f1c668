// Shares the pixels of a row or a column among the things in it.

// Pixels. A column of tall shapes on a wide screen can need more than a Size holds.
pub type Length = Int where it >= 0

// What one box, group or gap asks of its row or column.
pub data Track {
  least: Length,
  // Tracks stretch in proportion to their weights. One that weighs nothing stays at `least`.
  weight: Size = 0,
  // The pixels that a stretching track gives out of its share, for the gap beside it. This is what
  // makes a box that's drawn over two others as wide as both of them and the gap between them.
  allowance: Size = 0,
  most: Length? = none,
  // Whether it takes the pixels that are left once the others are at their limits. It comes last.
  takes_rest: Bool = false,
} where least <= (most else least)

// Returns each track's size.
pub fn share(tracks: [Track], total: Length) -> List<Int> {
  require tracks.sum(track => track.least) <= total
  require tracks.sum(track => track.weight) > 0
  claim result.size == tracks.size and result.sum() == total
  claim every i, track in tracks { track.accepts(result[i]) }

  // The last track gets extra pixels only if no other can have any more.
  claim if tracks.last() is some(last) and last.takes_rest and result.last() != last.least {
    every i in 0..tracks.size - 1 { tracks[i].limit() == result[i] }
  }

  if capacity(tracks) is some(most) and most < total {
    if not tracks[tracks.size - 1].takes_rest { panic("no track can take the spare pixels") }
    var sizes = tracks.map(track => Int(track.limit_in(total)))
    sizes[tracks.size - 1] += total - most
    return sizes
  }

  // Holding a track at its maximum leaves more for the rest, and at its minimum leaves less. Either
  // could free a track at the other bound, so only those on the side that wins are safe to hold.
  var settled = copy tracks
  loop {
    invariant settled.sum(track => track.least) <= total
    invariant settled.sum(track => track.limit_in(total)) >= total
    invariant settled.sum(track => track.weight) > 0

    spare = total - settled.sum(track => track.base())
    whole = settled.sum(track => track.weight)
    if settled.find_where(track => track.is_overfed(spare, whole)) is some(overfed)
        and leaves_pixels(settled, spare, whole) {
      settled[overfed] = Track { least: settled[overfed].limit_in(total) }
      continue
    }

    starved = settled.find_where(track => track.is_starved(spare, whole))
      else return share_by_weight(settled, spare, whole)

    proof another_stretches(settled, starved, spare, whole)
    settled[starved].weight = 0
  }
}

pub spec fn Track.accepts(self, size: Int) -> Bool {
  size >= @least and (@takes_rest or size <= (@limit() else size))
}

// The most that a track's share can be, or none if there's no end to it.
pub fn Track.limit(self) -> Length? {
  if @weight == 0 { @least } else { @most }
}

fn Track.limit_in(self, total: Length) -> Length { @limit() else total }

// The most that the tracks' shares can add up to, or none if there's no end to it.
pub fn capacity(tracks: [Track]) -> Length? {
  var most: Length = 0
  for track in tracks { most += try track.limit() }
  most
}

// A track's size before it gets its part of the spare pixels.
fn Track.base(self) -> Int {
  if @weight == 0 { @least } else { -@allowance }
}

fn Track.is_starved(self, spare: Int, whole: Int) -> Bool {
  i128(spare) * @weight < i128(@least - @base()) * whole
}

fn Track.is_overfed(self, spare: Int, whole: Int) -> Bool {
  @most is some(most) and @weight > 0 and i128(spare) * @weight > i128(most - @base()) * whole
}

// Whether pixels would be left over at this rate, if each track were kept within its bounds.
fn leaves_pixels(tracks: [Track], spare: Int, whole: Int) -> Bool {
  tracks.sum(track => track.excess(spare, whole)) > 0
}

// How far the track's share is over its maximum, in pixels times `whole`. It's negative for a share
// that's under the minimum.
fn Track.excess(self, spare: Int, whole: Int) -> i128 {
  due = i128(spare) * @weight + i128(@base()) * whole
  if @is_starved(spare, whole) { return due - i128(@least) * whole }
  if @most is some(most) and @is_overfed(spare, whole) { due - i128(most) * whole } else { 0 }
}

// Each track passes its fraction of a pixel on to the next, so that rounding loses nothing.
fn share_by_weight(tracks: [Track], spare: Int, whole: Int) -> List<Int> {
  proved require spare >= 0 and whole > 0 and whole == tracks.sum(track => track.weight)
  proved require every track in tracks {
    not track.is_starved(spare, whole) and not track.is_overfed(spare, whole)
  }

  claim result.size == tracks.size
  claim result.sum() == tracks.sum(track => track.base()) + spare
  claim every i, track in tracks { track.accepts(result[i]) }

  var sizes = List<Int>(), carry: i128 = 0
  for at, track in tracks {
    invariant sizes.size == at and 0 <= carry < whole
    invariant (sizes.sum() - tracks[..at].sum(done => done.base())) * whole + carry
      == spare * tracks[..at].sum(done => done.weight)
    invariant every i in 0..at { tracks[i].accepts(sizes[i]) }

    due = i128(spare) * track.weight + carry
    sizes.push(track.base() + Int(due / whole))
    carry = due % whole
  }

  sizes
}

// The last stretching track is never held, since all the spare pixels would be its own.
proof fn another_stretches(tracks: [Track], starved: Int, spare: Int, whole: Int) {
  require 0 <= starved < tracks.size and whole == tracks.sum(track => track.weight)
  require spare >= tracks.sum(track => track.least) - tracks.sum(track => track.base())
  require spare * tracks[starved].weight < (tracks[starved].least - tracks[starved].base()) * whole
  claim whole > tracks[starved].weight

  sum_without(tracks, starved, track => track.least)
}

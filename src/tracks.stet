// Shares the pixels of a row or a column among the things in it.

// Pixels. A column of tall shapes on a wide screen can need more than a Size holds.
pub type Length = Int where it >= 0

// What one box, group or gap asks of its row or column.
pub data Track {
  least: Length,
  // Tracks stretch in proportion to their weights. One that weighs nothing stays at `least`.
  weight: Size = 0,
  // The pixels that a stretching track gives out of its share, for the gap beside it. This is what
  // makes a box that's drawn over two others as wide as both of them and the gap between them.
  allowance: Size = 0,
  most: Length? = none,
  // Whether it takes the pixels that no other can. If they all have limits, it comes last.
  takes_rest: Bool = false,
} where least <= (most else least) and (weight == 0 or not takes_rest)

// Returns each track's size.
pub fn share(tracks: [Track], total: Length) -> List<Int> {
  require tracks.sum(track => track.least) <= total
  require tracks.sum(track => track.weight) > 0
  claim result.size == tracks.size and result.sum() == total
  claim every i, track in tracks { track.accepts(result[i]) }

  // The last track gets extra pixels only if no other can have any more.
  claim if tracks.last() is some(last) and last.takes_rest and result.last() != last.least {
    every i in 0..tracks.size - 1 { tracks[i].limit() == result[i] }
  }

  if capacity(tracks) is some(most) and most < total {
    if not tracks[tracks.size - 1].takes_rest { panic("no track can take the spare pixels") }
    var sizes = tracks.map(track => Int(track.limit_in(total)))
    sizes[tracks.size - 1] += total - most
    return sizes
  }

  share_within_bounds(tracks, total)
}

// Holding a track at its maximum leaves more for the rest, and at its minimum leaves less. Either
// could free a track at the other bound, so only those on the side that wins are safe to hold.
fn share_within_bounds(tracks: [Track], total: Length) -> List<Int> {
  proved require can_share(tracks, total)
  claim result.size == tracks.size and result.sum() == total
  claim every i, track in tracks { track.bounds(result[i]) }

  var settled = copy tracks
  loop {
    invariant can_share(settled, total) and settled.size == tracks.size
    invariant every i, track in settled {
      track == tracks[i] or (track.weight == 0 and tracks[i].bounds(track.least))
    }

    spare = total - settled.sum(track => track.base())
    whole = settled.sum(track => track.weight)
    if settled.find_where(track => track.is_overfed(spare, whole)) is some(overfed)
        and leaves_pixels(settled, spare, whole) {
      held = Track { least: settled[overfed].limit_in(total) }
      proof can_hold_at_maximum(settled, total, spare, whole, overfed, held)
      settled[overfed] = held
    } else if settled.find_where(track => track.is_starved(spare, whole)) is some(starved) {
      held = Track { least: settled[starved].least }
      proof signs_of_excess(settled, spare, whole)
      proof can_hold_at_minimum(settled, total, spare, whole, starved, held)
      settled[starved] = held
    } else {
      proof signs_of_excess(settled, spare, whole)
      return share_by_weight(settled, spare, whole)
    }
  }
}

spec fn can_share(tracks: [Track], total: Length) -> Bool {
  tracks.sum(track => track.least) <= total <= tracks.sum(track => track.limit_in(total))
    and tracks.sum(track => track.weight) > 0
}

pub spec fn Track.accepts(self, size: Int) -> Bool {
  if @takes_rest { size >= @least } else { @bounds(size) }
}

spec fn Track.bounds(self, size: Int) -> Bool {
  if @weight == 0 { size == @least } else { @least <= size <= (@most else size) }
}

// The most that a track's share can be, or none if there's no end to it.
pub fn Track.limit(self) -> Length? {
  if @weight == 0 { @least } else { @most }
}

fn Track.limit_in(self, total: Length) -> Length { @limit() else total }

// The most that the tracks' shares can add up to, or none if there's no end to it.
pub fn capacity(tracks: [Track]) -> Length? {
  claim (result is none) == tracks.any(track => track.limit() is none)
  claim if result is some(most) {
    every total: Length { most == tracks.sum(track => track.limit_in(total)) }
  }

  var most: Length = 0
  for track in tracks { most += try track.limit() }
  most
}

// A track's size before it gets its part of the spare pixels.
fn Track.base(self) -> Int {
  if @weight == 0 { @least } else { -@allowance }
}

fn Track.is_starved(self, spare: Int, whole: Int) -> Bool {
  i128(spare) * @weight < (i128(@least) - @base()) * whole
}

fn Track.is_overfed(self, spare: Int, whole: Int) -> Bool {
  @most is some(most) and @weight > 0 and i128(spare) * @weight > (i128(most) - @base()) * whole
}

// Whether pixels would be left over at this rate, if each track were kept within its bounds.
fn leaves_pixels(tracks: [Track], spare: Int, whole: Int) -> Bool {
  claim result == (tracks.sum(track => exact_excess(track, spare, whole)) > 0)

  tracks.sum(track => track.excess(spare, whole)) > 0
}

// How far the track's share is over its maximum, in pixels times `whole`. It's negative for a share
// that's under the minimum.
fn Track.excess(self, spare: Int, whole: Int) -> i128 {
  claim result == exact_excess(self, spare, whole)

  due = i128(spare) * @weight + i128(@base()) * whole
  if @is_starved(spare, whole) { return due - i128(@least) * whole }
  if @most is some(most) and @is_overfed(spare, whole) { due - i128(most) * whole } else { 0 }
}

// Each track passes its fraction of a pixel on to the next, so that rounding loses nothing.
fn share_by_weight(tracks: [Track], spare: Int, whole: Int) -> List<Int> {
  proved require spare >= 0 and whole > 0 and whole == tracks.sum(track => track.weight)
  proved require every track in tracks {
    not track.is_starved(spare, whole) and not track.is_overfed(spare, whole)
  }

  claim result.size == tracks.size
  claim result.sum() == tracks.sum(track => track.base()) + spare
  claim every i, track in tracks { track.bounds(result[i]) }

  var sizes = List<Int>(), carry: i128 = 0
  for at, track in tracks {
    invariant sizes.size == at and 0 <= carry < whole
    invariant (sizes.sum() - tracks[..at].sum(done => done.base())) * whole + carry
      == spare * tracks[..at].sum(done => done.weight)
    invariant every i in 0..at { tracks[i].bounds(sizes[i]) }

    due = i128(spare) * track.weight + carry
    sizes.push(track.base() + Int(due / whole))
    carry = due % whole
  }

  sizes
}

// The last stretching track is never held, since all the spare pixels would be its own.
proof fn another_stretches(tracks: [Track], starved: Int, spare: Int, whole: Int) {
  require 0 <= starved < tracks.size and whole == tracks.sum(track => track.weight)
  require spare >= tracks.sum(track => track.least) - tracks.sum(track => track.base())
  require spare * tracks[starved].weight < (tracks[starved].least - tracks[starved].base()) * whole
  claim whole > tracks[starved].weight

  sum_without(tracks, starved, track => track.least)
}

// A track's share, in pixels times `whole`.
spec fn due(track: Track, spare: Int, whole: Int) -> Int {
  spare * track.weight + track.base() * whole
}

// The same, once it's kept within the track's bounds.
spec fn kept(track: Track, spare: Int, whole: Int) -> Int {
  size = due(track, spare, whole)
  if size < track.least * whole { return track.least * whole }
  if track.most is some(most) and track.weight > 0 { min(size, most * whole) } else { size }
}

spec fn exact_excess(track: Track, spare: Int, whole: Int) -> Int {
  due(track, spare, whole) - kept(track, spare, whole)
}

spec fn is_rate(tracks: [Track], total: Length, spare: Int, whole: Int) -> Bool {
  spare == total - tracks.sum(track => track.base()) and whole == tracks.sum(track => track.weight)
}

proof fn limits_reach(tracks: [Track], total: Length) {
  claim if tracks.any(track => track.limit() is none) {
    tracks.sum(track => track.limit_in(total)) >= total
  }
}

proof fn signs_of_excess(tracks: [Track], spare: Int, whole: Int) {
  require whole > 0
  claim if tracks.all(track => not track.is_overfed(spare, whole)) {
    tracks.sum(track => exact_excess(track, spare, whole)) <= 0
  }

  claim if tracks.all(track => not track.is_starved(spare, whole))
      and tracks.any(track => track.is_overfed(spare, whole)) {
    tracks.sum(track => exact_excess(track, spare, whole)) > 0
  }
}

// What the tracks keep and their excess make up all that's shared.
proof fn all_is_shared(tracks: [Track], spare: Int, whole: Int) {
  claim tracks.sum(track => kept(track, spare, whole))
      + tracks.sum(track => exact_excess(track, spare, whole))
    == spare * tracks.sum(track => track.weight) + whole * tracks.sum(track => track.base())

  if not tracks.is_empty() { all_is_shared(tracks[..tracks.size - 1], spare, whole) }
}

proof fn kept_is_within_bounds(tracks: [Track], total: Length, spare: Int, whole: Int) {
  require whole > 0
  claim tracks.sum(track => kept(track, spare, whole)) >= whole * tracks.sum(track => track.least)
  claim if tracks.all(track => track.limit() is not none) {
    tracks.sum(track => kept(track, spare, whole))
      <= whole * tracks.sum(track => track.limit_in(total))
  }

  if not tracks.is_empty() {
    kept_is_within_bounds(tracks[..tracks.size - 1], total, spare, whole)
  }
}

proof fn can_hold_at_maximum(
  tracks: [Track],
  total: Length,
  spare: Int,
  whole: Int,
  at: Int,
  held: Track,
) {
  require can_share(tracks, total) and is_rate(tracks, total, spare, whole)
  require 0 <= at < tracks.size and tracks[at].is_overfed(spare, whole)
  require held.weight == 0 and held.least == tracks[at].limit_in(total)
  require tracks.sum(track => exact_excess(track, spare, whole)) > 0
  claim can_share(tracks.with_item_at(at, held), total)

  after = tracks.with_item_at(at, held)
  all_is_shared(tracks, spare, whole)
  prove after.sum(track => kept(track, spare, whole))
    == tracks.sum(track => kept(track, spare, whole))
  kept_is_within_bounds(after, total, spare, whole)
  prove after.sum(track => track.least) < total
  prove after.sum(track => track.limit_in(total)) >= total
  some_track_stretches(after, total)
}

proof fn some_track_stretches(tracks: [Track], total: Length) {
  claim if tracks.sum(track => track.least) < tracks.sum(track => track.limit_in(total)) {
    tracks.sum(track => track.weight) > 0
  }
}

proof fn can_hold_at_minimum(
  tracks: [Track],
  total: Length,
  spare: Int,
  whole: Int,
  at: Int,
  held: Track,
) {
  require can_share(tracks, total) and is_rate(tracks, total, spare, whole)
  require 0 <= at < tracks.size and tracks[at].is_starved(spare, whole)
  require held.weight == 0 and held.least == tracks[at].least
  require tracks.sum(track => exact_excess(track, spare, whole)) <= 0
  claim can_share(tracks.with_item_at(at, held), total)

  after = tracks.with_item_at(at, held)
  another_stretches(tracks, at, spare, whole)
  all_is_shared(tracks, spare, whole)
  prove after.sum(track => kept(track, spare, whole))
    == tracks.sum(track => kept(track, spare, whole))
  kept_is_within_bounds(after, total, spare, whole)
  limits_reach(after, total)
}

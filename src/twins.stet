// Keeps twins equally wide. They're the stretching boxes or groups of one row that each have a
// shape in them, and have the same share and the same limits on their widths.
import ./tracks { Length }
import ./tree { Blank, Part }

// Whether two different parts of a row would be twins.
spec fn are_alike(a: Part, b: Part) -> Bool {
  a.has_shape()
    and b.has_shape()
    and 0 < a.track.weight
    and a.track.weight == b.track.weight
    and a.track.least == b.track.least
    and a.track.most == b.track.most
}

pub spec fn are_equal(parts: [Part], widths: [Int]) -> Bool {
  widths.size == parts.size and every i, a in parts {
    every j, b in parts {
      if are_alike(a, b) { widths[i] == widths[j] }
    }
  }
}

spec fn has_twin(parts: [Part], at: Int) -> Bool {
  0 <= at < parts.size and any i in 0..parts.size { i != at and are_alike(parts[i], parts[at]) }
}

spec fn are_accepted(parts: [Part], widths: [Int]) -> Bool {
  widths.size == parts.size and every at, part in parts { part.track.accepts(widths[at]) }
}

// What the twins of one set have in common.
data Likeness { weight: Size, least: Length, most: Length? }

// Returns none for a part that can't be a twin.
fn likeness(part: Part) -> Likeness? {
  track = part.track
  if track.weight == 0 or not part.has_shape() { return none }
  Likeness { weight: track.weight, least: track.least, most: track.most }
}

// Whether each of a row's parts is a twin.
fn find(parts: [Part]) -> List<Bool> {
  claim result.size == parts.size
    and every at in 0..parts.size { result[at] == has_twin(parts, at) }

  var counts = Map<Likeness, Int>()
  for at, part in parts {
    invariant every key: Likeness {
      (counts.get(key) else 0) == parts[..at].count(done => likeness(done) == key)
    }

    if likeness(part) is some(key) { counts.increment(key) }
  }

  parts.map(part => likeness(part) is some(key) and counts[key] > 1)
}

// The blank that a row needs for the pixels that its twins free, and where it goes. Returns none if
// there are no twins, or another part always has room.
pub fn blank_for(parts: [Part]) -> (Int, Blank)? {
  claim if result is some((at, kind)) { has_twin(parts, at - 1) and kind is :rest | :overflow }

  is_twin = find(parts)
  last = try is_twin.find_last_where(each => each)
  var kind = Blank.rest
  for at, part in parts {
    if part.track.weight == 0 or is_twin[at] { continue }
    if part.track.most is none { return none }
    kind = :overflow
  }

  (last + 1, kind)
}

// Takes a row's widths as they were shared out, and returns them with each set of twins equal.
pub fn equalize(parts: [Part], shared: [Int]) -> List<Int> {
  proved require are_accepted(parts, shared)
  claim are_equal(parts, result)
  claim every at, part in parts {
    if has_twin(parts, at) {
      result[at] <= shared[at]
        and any i in 0..parts.size { are_alike(parts[i], part) and result[at] == shared[i] }
    }
  }

  // No pixel is lost, no limit is broken, and only twins pay for it.
  claim result.sum() == shared.sum() and are_accepted(parts, result)
  claim every at in 0..parts.size { has_twin(parts, at) or result[at] >= shared[at] }
  claim if are_equal(parts, shared) { result == shared }

  // A stretching part is passed over only if it's a twin, or has no more room.
  claim every i, skipped in parts {
    every j, taker in parts {
      if result[j] > shared[j] and skipped.track.weight > 0 and (i < j or taker.track.takes_rest) {
        has_twin(parts, i) or skipped.track.most == result[i]
      }
    }
  }

  var widths = narrowed(parts, shared), freed = shared.sum() - widths.sum()
  if freed == 0 { return widths }

  // The first stretching part that isn't a twin gets the pixels, and passes on any that don't fit.
  is_twin = find(parts)
  spec before = widths
  for at, part in parts {
    invariant freed >= 0 and widths.sum() + freed == shared.sum() and are_accepted(parts, widths)
    invariant every j in 0..parts.size {
      widths[j] == before[j]
        or (widths[j] > before[j] and j < at and parts[j].track.weight > 0 and not is_twin[j])
    }

    invariant every i in 0..at {
      if parts[i].track.weight > 0 and not is_twin[i] and parts[i].track.most != widths[i] {
        freed == 0 and every j in i + 1..parts.size { widths[j] <= shared[j] }
      }
    }

    if part.track.weight == 0 or is_twin[at] { continue }
    taken = if part.track.most is some(most) { min(freed, most - widths[at]) } else { freed }
    widths[at] += taken
    freed -= taken
  }

  if freed > 0 {
    rest = parts.find_where(part => part.track.takes_rest)
      else panic("no part can take the pixels that the twins freed")
    widths[rest] += freed
  }

  widths
}

// Gives each twin the width of the narrowest in its set.
fn narrowed(parts: [Part], widths: [Int]) -> List<Int> {
  proved require widths.size == parts.size
  claim are_equal(parts, result)
  claim every at, part in parts {
    result[at] == widths[at]
      or (result[at] < widths[at]
        and any i in 0..parts.size { are_alike(parts[i], part) and result[at] == widths[i] })
  }

  var narrowest = Map<Likeness, Int>()
  for at, part in parts {
    invariant every i in 0..at {
      if likeness(parts[i]) is some(seen) { narrowest.has(seen) and narrowest[seen] <= widths[i] }
    }

    invariant every seen, width in narrowest {
      any i in 0..at { likeness(parts[i]) == seen and widths[i] == width }
    }

    key = likeness(part) else continue
    narrowest[key] = min(widths[at], narrowest.get(key) else widths[at])
  }

  List.filled_by(parts.size, at => {
    if likeness(parts[at]) is some(key) { narrowest[key] } else { widths[at] }
  })
}

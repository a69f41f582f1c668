// Keeps twins equally wide. They're the stretching boxes or groups of one row that each have a
// shape in them, and have the same share and the same limits on their widths.
import ./tracks { Length }
import ./tree { Content, Part }

// What the twins of one set have in common.
data Likeness { weight: Size, least: Length, most: Length? }

// Returns none for a part that can't be a twin.
fn likeness(part: Part) -> Likeness? {
  track = part.track
  if track.weight == 0 or not part.has_aspect() { return none }
  Likeness { weight: track.weight, least: track.least, most: track.most }
}

// Whether each of a row's parts is a twin.
fn find(parts: [Part]) -> List<Bool> {
  var counts = Map<Likeness, Int>()
  for part in parts {
    if likeness(part) is some(key) { counts.increment(key) }
  }

  parts.map(part => likeness(part) is some(key) and counts[key] > 1)
}

// The blank that a row needs for the pixels that its twins free, and where it goes. Returns none if
// there are no twins, or another part always has room.
pub fn blank_for(parts: [Part]) -> (Int, Content)? {
  is_twin = find(parts)
  last = try is_twin.find_last_where(each => each)
  var content = Content.blank
  for at, part in parts {
    if part.track.weight == 0 or is_twin[at] { continue }
    if part.track.most is none { return none }
    content = :overflow
  }

  (last + 1, content)
}

// Takes a row's widths as they were shared out, and returns them with each set of twins equal.
pub fn equalize(parts: [Part], shared: [Int]) -> List<Int> {
  var widths = narrowed(parts, shared), freed = shared.sum() - widths.sum()
  if freed == 0 { return widths }

  // The first stretching part that isn't a twin gets the pixels, and passes on any that don't fit.
  is_twin = find(parts)
  for at, part in parts {
    if part.track.weight == 0 or is_twin[at] { continue }
    taken = if part.track.most is some(most) { min(freed, most - widths[at]) } else { freed }
    widths[at] += taken
    freed -= taken
  }

  if freed > 0 {
    rest = parts.find_where(part => part.track.takes_rest)
      else panic("no part can take the pixels that the twins freed")
    widths[rest] += freed
  }

  widths
}

// Gives each twin the width of the narrowest in its set.
fn narrowed(parts: [Part], widths: [Int]) -> List<Int> {
  var narrowest = Map<Likeness, Int>()
  for at, part in parts {
    key = likeness(part) else continue
    narrowest[key] = min(widths[at], narrowest.get(key) else widths[at])
  }

  List.filled_by(parts.size, at => {
    if likeness(parts[at]) is some(key) { narrowest[key] } else { widths[at] }
  })
}

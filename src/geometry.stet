// Rectangles, measured in a drawing's characters or in a screen's pixels.

pub type Axis = across | down

pub fn Axis.other(self) -> Axis {
  match self {
    :across => :down
    :down => :across
  }
}

// From `start` up to `end`, which isn't included.
pub data Span { start: Int, end: Int }

pub fn Span.length(self) -> Int { @end - @start }

// The smallest span that covers both.
pub fn Span.joined(self, other: Span) -> Span {
  Span { start: min(@start, other.start), end: max(@end, other.end) }
}

pub data Rect { across: Span, down: Span }

pub fn Rect.span(self, axis: Axis) -> Span {
  match axis {
    :across => @across
    :down => @down
  }
}

pub fn Rect.with_span(self, axis: Axis, span: Span) -> Rect {
  match axis {
    :across => Rect { ..self, across: span }
    :down => Rect { ..self, down: span }
  }
}

pub fn Rect.joined(self, other: Rect) -> Rect {
  Rect { across: @across.joined(other.across), down: @down.joined(other.down) }
}

pub fn Span.covers(self, inner: Span) -> Bool { @start <= inner.start and inner.end <= @end }

pub spec fn Rect.covers(self, inner: Rect) -> Bool {
  @across.covers(inner.across) and @down.covers(inner.down)
}

pub fn Span.overlaps(self, other: Span) -> Bool {
  // Other claims call this, and would say little if it were wrong.
  claim if @start < @end and other.start < other.end {
    result == (max(@start, other.start) < min(@end, other.end))
  }

  @start < other.end and other.start < @end
}

pub fn Rect.overlaps(self, other: Rect) -> Bool {
  @across.overlaps(other.across) and @down.overlaps(other.down)
}

// Whether this is wholly left of the other, or wholly above it.
pub spec fn Rect.is_ahead_of(self, other: Rect) -> Bool {
  @across.end <= other.across.start or @down.end <= other.down.start
}

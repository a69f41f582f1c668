// Rectangles, measured in a drawing's characters or in a screen's pixels.

pub type Axis = across | down

// From `start` up to `end`, which isn't included.
pub data Span { start: Int, end: Int }

pub fn Span.length(self) -> Int { @end - @start }

pub data Rect { across: Span, down: Span }

pub fn Rect.span(self, axis: Axis) -> Span {
  match axis {
    :across => @across
    :down => @down
  }
}

// The widths and heights that boxes and groups ask for.
import ./geometry { Axis }

// A width or a height. If it doesn't stretch, it's exactly `least` pixels.
pub data Extent { least: Size, stretches: Bool }

pub const max_term = 10_000

pub type Term = Int where 1 <= it <= max_term

// The 16:9 of a shape such as h=16:9+96.
pub data Aspect { across: Term, down: Term }

pub data Sizing {
  width: Extent,
  height: Extent,
  max_width: Size? = none,
  // If a box has one, its height is what this makes of its width, plus `height.least`.
  aspect: Aspect? = none,
} where if max_width is some(most) { width.stretches and width.least <= most }

pub fn Sizing.extent(self, axis: Axis) -> Extent {
  match axis {
    :across => @width
    :down => @height
  }
}

// Only a width can have a maximum.
pub fn Sizing.most(self, axis: Axis) -> Size? {
  if axis is :across { @max_width } else { none }
}

// The most that it can use of a width, or none if there's no end to it.
pub fn Sizing.widest(self) -> Size? {
  if @width.stretches { @max_width } else { @width.least }
}

// A box's width, in a place that's `room` pixels wide.
pub fn Sizing.width_in(self, room: Size) -> Size { min(room, @widest() else room) }

pub spec fn Sizing.is_tall_enough(self, width: Int, height: Int) -> Bool {
  aspect = @aspect else return height >= @height.least
  (height - @height.least) * aspect.across >= width * aspect.down
}

// The least height of a box that's `width` pixels wide.
pub fn Sizing.height_for(self, width: Size) -> Int {
  claim @is_tall_enough(width, result)
  claim every height: Int {
    if @is_tall_enough(width, height) { result <= height }
  }

  aspect = @aspect else return @height.least
  (width * aspect.down).ceil_div(aspect.across) + @height.least
}

// The widths and heights that boxes and groups ask for.
import ./geometry { Axis }

// If a width doesn't stretch, it's exactly `least` pixels.
pub data Width { least: Size, stretches: Bool }

// If a height doesn't stretch, it's exactly what its rule gives. Otherwise it's at least that.
pub data Height { rule: HeightRule, stretches: Bool }

// Only a box's height can be a shape. A group's is `auto` if there's a shape anywhere in it, and is
// then measured on each screen.
pub type HeightRule = pixels(Size) | shape(Shape) | auto

pub const max_term = 10_000

pub type Term = Int where 1 <= it <= max_term

// The shape 16:9+96 makes a box's height its width times 9/16, rounded up, plus 96 pixels.
pub data Shape { across: Term, down: Term, plus: Size = 0 }

pub data Sizing { width: Width, height: Height, max_width: Size? = none }
  where if max_width is some(most) { width.stretches and width.least <= most }

pub fn Sizing.has_shape(self) -> Bool { @height.rule is not :pixels(_) }

pub fn Sizing.stretches(self, axis: Axis) -> Bool {
  match axis {
    :across => @width.stretches
    :down => @height.stretches
  }
}

// The pixels that it needs, or none if that depends on the screen.
pub fn Sizing.least(self, axis: Axis) -> Size? {
  if axis is :across { return @width.least }
  if @height.rule is :pixels(pixels) { pixels } else { none }
}

// Only a width can have a maximum.
pub fn Sizing.most(self, axis: Axis) -> Size? {
  if axis is :across { @max_width } else { none }
}

// The most that it can use of a width, or none if there's no end to it.
pub fn Sizing.widest(self) -> Size? {
  if @width.stretches { @max_width } else { @width.least }
}

// A box's width, in a place that's `room` pixels wide.
pub fn Sizing.width_in(self, room: Size) -> Size { min(room, @widest() else room) }

pub spec fn Sizing.is_tall_enough(self, width: Int, height: Int) -> Bool {
  match @height.rule {
    :pixels(pixels) => height >= pixels
    :shape(shape) => (height - shape.plus) * shape.across >= width * shape.down
    :auto => false
  }
}

// The least height of a box that's `width` pixels wide.
pub fn Sizing.height_for(self, width: Size) -> Int {
  proved require @height.rule is not :auto
  claim @is_tall_enough(width, result)
  claim every height: Int {
    if @is_tall_enough(width, height) { result <= height }
  }

  match @height.rule {
    :pixels(pixels) => pixels
    :shape(shape) => (width * shape.down).ceil_div(shape.across) + shape.plus
    :auto => panic("a box has a height of its own")
  }
}

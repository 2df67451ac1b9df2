// The scene is measured in millimeters from its top left corner, so y grows downward.

pub const scene_width = 2800
pub const scene_height = 1600

pub type Across = Int where 0 <= it <= scene_width
pub type Down = Int where 0 <= it <= scene_height

// The place of something that stays put. Whole numbers keep the rules about free space exact.
pub data Spot { x: Across, y: Down }

// The position or the velocity of something that drifts.
pub data Vector { x: F64 = 0.0, y: F64 = 0.0 }
pub Vector is vector

pub fn Spot.distance_squared(self, other: Spot) -> Int {
  (@x - other.x) * (@x - other.x) + (@y - other.y) * (@y - other.y)
}

pub fn Spot.vector(self) -> Vector { Vector { x: F64(@x), y: F64(@y) } }

// An angle is in radians, clockwise from straight up.
pub fn Vector.at_angle(angle: F64) -> Vector { Vector { x: angle.sin(), y: -angle.cos() } }
pub fn Vector.angle(self) -> F64 { @x.atan2(-@y) }
pub fn Vector.length(self) -> F64 { (@x * @x + @y * @y).sqrt() }

// Whether there's another position, and it's no further than `reach` from this one.
pub fn Vector.is_within(self, reach: F64, other: Vector?) -> Bool {
  other is some(position) and (self - position).length() <= reach
}

// A vector of zero has no direction, and stays zero.
pub fn Vector.unit(self) -> Vector {
  length = @length()
  if length == 0.0 { self } else { self / length }
}

pub fn Vector.toward(self, other: Vector, share: F64) -> Vector { self + (other - self) * share }

// Returns the nearest spot that's inside the scene.
pub fn Vector.spot(self) -> Spot {
  Spot {
    x: @x.round().to_int_clamped(0, scene_width),
    y: @y.round().to_int_clamped(0, scene_height),
  }
}

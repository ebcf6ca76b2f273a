// The ground that everything stands on. The rules measure in whole centimeters and whole ticks.

pub const ticks_per_second = 10
pub const depth = 4000

// x runs east from the middle of the plain, and y runs north from the edge nearest the viewer.
pub data Spot { x: Int, y: Int }

// The plain widens toward the north, as the view does.
pub fn half_width(y: Int) -> Int { 2100 + y * 2 / 5 }

pub fn Spot.is_on_plain(self) -> Bool { 0 <= @y <= depth and @x.abs() <= half_width(@y) }

pub fn Spot.is_within(self, radius: Int, other: Spot) -> Bool {
  claim if result and radius >= 0 {
    (other.x - @x).abs() <= radius and (other.y - @y).abs() <= radius
  }

  (east, north) = (other.x - @x, other.y - @y)
  east * east + north * north <= radius * radius
}

pub fn Spot.distance_to(self, other: Spot) -> Int {
  F64(other.x - @x).hypot(F64(other.y - @y)).round().to_int_clamped(0, 1_000_000)
}

// Where one stride toward the goal ends. It never overshoots.
pub fn Spot.toward(self, goal: Spot, stride: Int) -> Spot {
  distance = @distance_to(goal)
  if distance <= stride { return goal }
  Spot { x: @x + (goal.x - @x) * stride / distance, y: @y + (goal.y - @y) * stride / distance }
}

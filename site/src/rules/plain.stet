// The ground that everything stands on. The rules measure in whole centimeters and whole ticks.
import ./laws

pub const ticks_per_second = 10
pub const depth = 4000

// x runs east from the middle of the plain, and y runs north from the edge nearest the viewer.
pub data Spot { x: Int, y: Int }

// The plain widens toward the north, as the view does.
pub fn half_width(y: Int) -> Int { 2100 + y * 2 / 5 }

pub fn Spot.is_on_plain(self) -> Bool { 0 <= @y <= depth and @x.abs() <= half_width(@y) }

pub fn Spot.is_within(self, radius: Int, other: Spot) -> Bool {
  claim if result and radius >= 0 {
    (other.x - @x).abs() <= radius and (other.y - @y).abs() <= radius
  }

  (east, north) = (other.x - @x, other.y - @y)
  east * east + north * north <= radius * radius
}

// It's rounded to the nearest centimeter.
pub fn Spot.distance_to(self, other: Spot) -> Int {
  spec across = (other.x - @x).abs()
  spec along = (other.y - @y).abs()
  claim max(across, along) <= result <= across + along

  (east, north) = (other.x - @x, other.y - @y)
  ((4 * (east * east + north * north)).isqrt() + 1) / 2
}

// Where one stride toward the goal ends. It never overshoots.
pub fn Spot.toward(self, goal: Spot, stride: Int) -> Spot {
  claim if stride >= 2 { laws.steps_toward(self, result, goal, stride) }

  distance = @distance_to(goal)
  if distance <= stride { return goal }
  Spot { x: @x + (goal.x - @x) * stride / distance, y: @y + (goal.y - @y) * stride / distance }
}

// Which tree T tickles and R reads, since a key can't point at one.
import shading { Vec2 }
import ./camera { Camera }
import ./picture/stage
import ./rules/plain { Spot }
import ./rules/wind { Wind }
import ./touch { Sight }

// Left to itself, T takes a calm tree that's far upwind, so that its alarm reaches many others.
pub fn tree_to_tickle(sight: Sight, wind: Wind) -> Spot? {
  grown = sight.woodland.trees.filter(tree => tree.is_grown())
  if sight.camera.is_steered { return steered_to(sight, grown.map(tree => tree.place)) }
  grown.min_by(tree => {
    downwind = wind.along(Spot { x: 0, y: 0 }, tree.place)
    (not is_in_view(tree.place, sight.camera), tree.alarm > 0, downwind)
  })?.place
}

// R goes on from a diary that's open. Left to itself, it starts with the most eaten tree.
pub fn tree_to_read(sight: Sight) -> Spot? {
  places = sight.woodland.trees.map(tree => tree.place).sorted_by(west_to_east)
  if sight.being_read is some(open) {
    return places.first_where(place => west_to_east(place) > west_to_east(open)) else places.first()
  }

  if sight.camera.is_steered { return steered_to(sight, places) }
  sight.woodland.trees.min_by(tree => (-tree.diary.leaves.total(), west_to_east(tree.place)))?.place
}

fn west_to_east(place: Spot) -> (Int, Int) { (place.x, place.y) }

// The tree that's drawn in the middle of the view. If there's none, it's the nearest of `others`,
// with those in view first, and the earliest in a tie.
fn steered_to(sight: Sight, others: [Spot]) -> Spot? {
  camera = sight.camera
  sight.tree_under(camera.middle()) else others.min_by(
    place => (not is_in_view(place, camera), distance_from_middle(place, camera))
  )
}

// Where the middle of a tree that stood at this place would be in the picture.
fn middle_of_tree(place: Spot) -> Vec2 { stage.project(stage.ground_of(place), height: 3) }

pub fn is_in_view(place: Spot, camera: Camera) -> Bool { camera.shows(middle_of_tree(place)) }

fn distance_from_middle(place: Spot, camera: Camera) -> F32 {
  (middle_of_tree(place) - camera.middle()).length()
}

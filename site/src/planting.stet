// Planting a grove, where the viewer taps or wherever P finds room.
import ./aim
import ./camera { Camera }
import ./picture/stage
import ./rules/plain { Spot }
import ./rules/savanna { Savanna }
import ./rules/woodland { Obstacle }

// P draws places at random from the whole plain. The closest view holds only a few in a hundred of
// them, so it draws that many to find some in view. If those had no room, it takes the next few
// wherever they fall, and then gives up, since the plain may be full.
const draws_for_the_view = 100
const draws_for_anywhere = 20

pub type Outcome = planted(trees: Int) | refused(Obstacle)

pub fn plant_at(edit savanna: Savanna, place: Spot) -> Outcome {
  obstacle = savanna.woodland.obstacle_at(place)
  trees = savanna.plant_grove(place)
  if trees == 0 and obstacle is some(reason) { :refused(reason) } else { :planted(trees) }
}

// It tries the middle of a steered view first, then in view, and then anywhere.
pub fn find_room(edit savanna: Savanna, camera: Camera) -> Outcome {
  if camera.is_steered {
    outcome = plant_at(edit savanna, stage.spot_of(stage.ground_under(camera.middle())))
    if outcome is :planted(_) { return outcome }
  }

  var draws = 0
  loop {
    place = savanna.somewhere()
    draws += 1
    if draws <= draws_for_the_view and not aim.is_in_view(place, camera) { continue }
    outcome = plant_at(edit savanna, place)
    if outcome is :planted(_) or draws == draws_for_the_view + draws_for_anywhere { return outcome }
  }
}

// What the viewer can ask for, and what's under their finger.
import shading { Vec2 }
import ./camera { Camera }
import ./picture/acacia { Acacia }
import ./picture/figure { Figure }
import ./picture/scene { Scene }
import ./picture/stage { horizon }
import ./rules/kin { Kin }
import ./rules/plain { Spot }
import ./rules/woodland { Woodland }

// Places in the window run from (0, 0) to (1, 1), and angles are counterclockwise. A finger comes
// down with a `press`, and a `hold` follows if it stays still.
pub type Wish =
  | press(at: Vec2)
  | hold
  | tap(at: Vec2)
  | drag(from: Vec2, to: Vec2)
  | turn_wind(angle: F64)
  | blow_harder(amount: F64)
  | tickle_a_tree
  | plant_a_grove
  | steer(at: Vec2, moved: Vec2, scale: F32)
  | zoom(scale: F32)
  | follow_the_next
  | read_the_next
  | read(tree: Int)
  | call(Kin)
  | step_back
  | change_pace

pub type Target = giraffe(Kin) | tree(Spot) | grass(Spot) | sky

// All that the viewer sees at one moment, borrowed from the world.
pub data Sight {
  camera: Camera,
  scene: Scene,
  between: F32,
  figures: [Figure],
  woodland: read Woodland,
  being_read: Spot?,
}

// What's drawn at a place in the picture. A giraffe comes first, even if it's seen through a tree.
pub fn Sight.target_at(self, at: Vec2) -> Target {
  if giraffe_under(at, @figures, @scene.time) is some(kin) { return :giraffe(kin) }
  if @tree_under(at) is some(place) { return :tree(place) }
  if at.y < horizon { :sky } else { :grass(stage.spot_of(stage.ground_under(at))) }
}

// One that covers the place comes before one that's only near it.
pub fn giraffe_under(at: Vec2, figures: [Figure], time: F32) -> Kin? {
  touched = figures.filter(figure => figure.pose(time).is_at(at))
  touched.min_by(figure => (not figure.pose(time).covers(at), figure.ground.y))?.kin
}

// The tree that's being read comes first, since those in front of it are faint.
pub fn Sight.tree_under(self, at: Vec2) -> Spot? {
  in_line =
    @woodland.trees.filter(tree => Acacia.of(tree, @scene, @between).is_at(at, acacia.sprigs(tree)))
  in_line.min_by(tree => (tree.place != @being_read, tree.place.y))?.place
}

// The angle and the strength of the wind that blows along a stroke in the picture. The ground is
// seen at a slant, so a stroke up the picture goes farther than it looks.
pub fn wind_along(stroke: Vec2, view_height: F32) -> (F64, F64) {
  (F64((stroke.y * -2).atan2(stroke.x)), F64(stroke.length() / view_height * 2))
}

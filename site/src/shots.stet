// The shot that the camera takes of each thing that the viewer can watch.
import shading { vec2 }
import ./camera { Clearing, Shot, Walker }
import ./picture/acacia
import ./picture/figure { Figure }
import ./picture/stage
import ./rules/tree { Tree }

// This is in meters, and leaves room for the crown that a giraffe is browsing.
const room_around_giraffe: F32 = 7

// The giraffe in the middle stands for the herd, so a straggler doesn't draw the view away.
pub fn of_herd(figures: [Figure]) -> Shot {
  :wide(figures.map(figure => stage.project(figure.ground)).sorted_by(at => at.x)[figures.size / 2])
}

pub fn of_giraffe(figure: Figure) -> Shot {
  pose = figure.pose(0)
  :tracking(Walker {
    shoulders: pose.to_picture(vec2(0, 0.6)),
    view_height: (pose.height + room_around_giraffe) * pose.cutout.scale,
    head: pose.to_picture(pose.poll),
    head_radius: pose.head_reach(),
  })
}

pub fn of_tree(tree: Tree, clearing: Clearing) -> Shot { :framing(acacia.extent(tree), clearing) }

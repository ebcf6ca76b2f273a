// The six named marks that show the giraffes' heights beside the tree that's being read.
import shading { Camera2d, Vec2, vec2 }
import ./picture/acacia
import ./picture/ghosts
import ./picture/stage { Cutout, meters }
import ./rules/kin { Kin }
import ./rules/tree { Tree }

// The names are at least this many pixels apart. The nearest two giraffes differ by half a meter.
const line_height = 13.0
const least_difference = 0.5

// Where the marks stand in the window, and how tall a meter is there, in pixels.
pub data Ruler { x: F64, ground: F64, meter: F64 }

pub fn Ruler.beside(tree: Tree, view: Camera2d, window_height: F64) -> Ruler {
  cutout = Cutout.at(stage.ground_of(tree.place))
  zoom = F32(window_height) / view.size.y
  foot = (vec2(acacia.extent(tree).top_left.x, cutout.foot.y) - view.top_left) * zoom
  Ruler { x: F64(foot.x), ground: F64(foot.y), meter: F64(cutout.scale * zoom) }
}

fn Ruler.mark_of(self, kin: Kin) -> F64 { @ground - F64(meters(kin.height)) * @meter }

// On a small tree the names fan out from Amani's, and a line leads from each to its mark.
fn Ruler.name_of(self, kin: Kin) -> F64 {
  spread = max(line_height / (least_difference * @meter), 1.0)
  @mark_of(:amani) + (@mark_of(kin) - @mark_of(:amani)) * spread
}

pub view Heights(ruler: Ruler) {
  <svg class="heights" role="group" aria-label="The giraffes' heights">
    for kin in Kin.all {
      (mark, name) = (ruler.mark_of(kin), ruler.name_of(kin))
      (red, green, blue) = ghosts.color_of(kin)
      <g transform="translate({ruler.x} {mark})">
        <path d="M-12 0 L-22 {name - mark}"/>
        <polygon points="-12,-4.5 2,0 -12,4.5" fill="rgb({red} {green} {blue})"/>
        <text x="-24" y={name - mark}>{kin.title}</text>
      </g>
    }
  </svg>
}

// A giraffe's body language. The rules say where it stands and which twig it wants, and its figure
// turns, strides and leans to match.
import math { tau }
import shading { Vec2, clamp, direction, exp, mix, sin, smoothstep, vec2 }
import ../rules/giraffe { Giraffe }
import ../rules/kin { Kin }
import ../rules/plain { ticks_per_second }
import ../rules/woodland { Woodland }
import ./pose { Pose, neck_root }
import ./stage { Cutout, ground_of, meters }

// Places on a giraffe are in units of its own height, with x running the way that it faces.
const resting_mouth = vec2(0.345, 0.885)
const longest_stretch: F32 = 0.53

// `facing` goes from -1.0 for west to 1.0 for east, and passes through 0.0 as the cutout flips.
// `stride` is the angle that the legs have reached in their cycle.
pub type Figure {
  pub readonly kin: Kin,
  pub readonly ground: Vec2,
  pub readonly height: F32,
  facing: F32 = -1,
  wanted_facing: F32 = -1,
  stride: F32 = 0,
  pace: F32 = 0,
  mouth: Vec2 = resting_mouth,
  wanted_mouth: Vec2 = resting_mouth,
  tongue: F32 = 0,
  disgust: F32 = 0,
  since_fond: F32 = 1,
}

pub fn Figure.new(giraffe: Giraffe, woodland: Woodland) -> Figure {
  var figure = Figure {
    kin: giraffe.kin,
    ground: ground_of(giraffe.was),
    height: meters(giraffe.kin.height),
  }

  // A long first step settles it into its pose.
  for _ in 0..2 { figure.follow(giraffe, woodland, 0, 1) }
  figure
}

// `between` is how far the picture has come through the last tick.
pub fn Figure.follow(edit self, giraffe: Giraffe, woodland: Woodland, between: F32, seconds: F32) {
  velocity = (ground_of(giraffe.place) - ground_of(giraffe.was)) * F32(ticks_per_second)
  @ground = ground_of(giraffe.was).mix(ground_of(giraffe.place), between)
  @turn(giraffe, velocity, seconds)
  @move_legs(velocity, seconds)
  @move_head(giraffe, woodland, seconds)
  @since_fond = min(@since_fond + seconds / 3.5, 1)
}

pub fn Figure.show_fondness(edit self) { @since_fond = 0 }

fn Figure.turn(edit self, giraffe: Giraffe, velocity: Vec2, seconds: F32) {
  if giraffe.activity is :browsing(berth, _, _) {
    @wanted_facing = -F32(berth.side.sign())
  } else if velocity.x.abs() > 0.15 {
    @wanted_facing = velocity.x.sign()
  }

  @facing += clamp(@wanted_facing - @facing, seconds * -6, seconds * 6)
}

// A short giraffe takes quicker steps, and one that's backing up runs its cycle backward.
fn Figure.move_legs(edit self, velocity: Vec2, seconds: F32) {
  way: F32 = if velocity.x * @wanted_facing < -0.5 { -1 } else { 1 }
  @stride = (@stride + way * velocity.length() * seconds / @height * 14).floor_mod(F32(tau))
  @pace = ease(@pace, min(velocity.length() / 1.6, 1), seconds * 6)
}

fn Figure.move_head(edit self, giraffe: Giraffe, woodland: Woodland, seconds: F32) {
  var tongue: F32 = 0, disgust: F32 = 0
  match giraffe.activity {
    :browsing(_, _, ticks) => {
      // It draws back to chew, and then reaches for the next twig with its tongue.
      reaching = smoothstep(3, 7, F32(ticks))
      tongue = reaching
      if @twig_of(giraffe, woodland) is some(twig) {
        @wanted_mouth = twig - vec2(mix(0.06, 0.02, reaching), 0.005)
      }
    }
    :deciding(_, _) => {
      disgust = if (giraffe.appetite.mouthfuls.last() else 0) > 0 { 1 } else { 0 }
      tongue = disgust
      @wanted_mouth = resting_mouth + vec2(-0.06, 0.01)
    }
    :walking(_) => @wanted_mouth = resting_mouth + vec2(0.03 + sin(@stride * 2) * 0.014, -0.015)
  }

  stretch = @wanted_mouth - neck_root
  goal = neck_root + stretch.normalize_or_zero() * clamp(stretch.length(), 0.4, longest_stretch)
  @mouth = @mouth.mix(goal, ease(0, 1, seconds * 6))
  @tongue = ease(@tongue, tongue, seconds * 12)
  @disgust = ease(@disgust, disgust, seconds * 8)
}

// Where the twig that it wants is, as a place on the giraffe.
fn Figure.twig_of(self, giraffe: Giraffe, woodland: Woodland) -> Vec2? {
  :browsing(berth, some(index), _) = giraffe.activity else return none
  twig = (try woodland.tree_at(berth.tree)).crown.twigs[index]
  at = Cutout.at(ground_of(berth.tree)).to_picture(vec2(meters(twig.offset()), meters(twig.height)))
  own = Cutout.at(@ground).from_picture(at) / @height
  vec2(max(own.x * @wanted_facing, 0.2), own.y)
}

fn ease(from: F32, to: F32, amount: F32) -> F32 { mix(to, from, exp(-amount)) }

pub fn Figure.pose(self, time: F32) -> Pose {
  own_time = time + F32(Int(@kin)) * 7.3
  shake = sin(own_time * 16) * @disgust * 0.16
  youth = smoothstep(5.6, 2.6, @height)
  gaze = direction(clamp((@mouth.y - 0.91) * 4.5 - 0.1, -0.75, 0.6) + shake)
  head_size = 1.12 + youth * 0.45
  Pose {
    cutout: Cutout.at(@ground),
    height: @height,
    facing: @facing.sign() * max(sin(@facing.abs() * 1.57), 0.12),
    seed: i32(Int(@kin)),
    youth,
    poll: @mouth - gaze * (0.1 * head_size),
    gaze,
    head_size,
    stride: @stride,
    pace: @pace,
    tongue: @tongue,
    disgust: @disgust,
    since_fond: @since_fond,
    time: own_time,
  }
}

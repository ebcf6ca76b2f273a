// A tree's shape in the picture. Each of the rules' twigs and leaves is drawn where they say it is.
import shading { Vec2, clamp, mix, round, saturate, sin, smoothstep, vec2 }
import ../rules/tree {
  Tree, alarm_after_bite, alarm_after_tickle, growing_ticks, most_bitter, most_wary,
  withering_ticks,
}
import ./scene { Scene }
import ./shapes { taper }
import ./stage { Area, Cutout, chance, meters }

const fork_height: F32 = 1.3
const limb_joints = 5
const fingertip: F32 = 0.4

// A tree that has faded to this can't be seen, so a tap goes to what's behind it.
const unseen_opacity: F32 = 0.05

// The limbs are numbered from west to east, with 0 in the middle.
const outer_limb = 2

// `growth` and the fields after it run from 0.0 to 1.0.
pub data Acacia {
  cutout: Cutout,
  seed: i32,
  height: F32,
  radius: F32,
  lean: F32,
  time: F32,
  growth: F32,
  withering: F32,
  bitterness: F32,
  wariness: F32,
  since_tickled: F32,
  veil: F32 = 0,
}

// A twig's leaves are numbered on from `first_leaf`.
pub data Sprig { tip: Vec2, seed: i32, first_leaf: i32, leaves: F32 }

pub data Stick { from: Vec2, to: Vec2, from_radius: F32, to_radius: F32 }

// `between` is how far the picture has come through the last tick.
pub fn Acacia.of(tree: Tree, scene: Scene, between: F32) -> Acacia {
  ground = stage.ground_of(tree.place)
  age = F32(tree.age) + between
  Acacia {
    cutout: Cutout.at(ground),
    seed: i32.wrap(tree.place.x * 31 + tree.place.y),
    height: meters(tree.crown.height),
    radius: meters(tree.crown.radius),
    lean: scene.wind.x * (0.02 + scene.gust(ground) * 0.07)
      + sin(scene.time * 1.3 + ground.x) * 0.04,
    time: scene.time,
    growth: saturate(age / F32(growing_ticks)),
    withering: saturate((age - F32(tree.lifespan)) / F32(withering_ticks)),
    bitterness: F32(tree.bitterness) / F32(most_bitter),
    wariness: F32(tree.wariness) / F32(most_wary),
    since_tickled: saturate(
      (F32(alarm_after_tickle - tree.alarm) + between) / F32(alarm_after_tickle - alarm_after_bite)
    ),
  }
}

// The part of the picture that a tree fills once it's grown, with its leaves and some room to lean.
pub fn extent(tree: Tree) -> Area {
  cutout = Cutout.at(stage.ground_of(tree.place))
  (reach, top) = (meters(tree.crown.radius) + 0.7, meters(tree.crown.height) + 0.5)
  Area {
    top_left: cutout.to_picture(vec2(-reach, top)),
    size: vec2(reach * 2, top + 0.4) * cutout.scale,
  }
}

// Whether one tree stands between the viewer and some part of another.
pub fn is_in_front(tree: Tree, other: Tree) -> Bool {
  (near, far) = (extent(tree), extent(other))
  shared = near.bottom_right().min(far.bottom_right()) - near.top_left.max(far.top_left)
  tree.number != other.number and tree.place.y <= other.place.y and shared.x > 0 and shared.y > 0
}

pub fn sprigs(tree: Tree) -> List<Sprig> {
  List.filled_by(tree.crown.twigs.size, index => {
    twig = tree.crown.twigs[index]
    Sprig {
      tip: vec2(meters(twig.offset()), meters(twig.height)),
      seed: i32.wrap(index * 97 + tree.place.x),
      first_leaf: i32.wrap(twig.eaten),
      leaves: F32(twig.leaves()),
    }
  })
}

// A seedling shoots up a little too far, and settles back.
pub fn Acacia.size(self) -> F32 {
  left = @growth - 1
  1 + left * left * (2.2 * left + 1.2) * 0.98
}

pub fn Acacia.giggle(self) -> F32 { smoothstep(1, 0.2, @since_tickled) }

// A dead tree fades away once its leaves are down.
pub fn Acacia.opacity(self) -> F32 { smoothstep(1, 0.75, @withering) * (1 - @veil * 0.88) }

// Makes the tree faint, if it stands between the viewer and a giraffe that they're following.
pub fn Acacia.veil_if_hiding(edit self, giraffe: Cutout) {
  own = @cutout.from_picture(giraffe.foot)
  @veil = smoothstep(@radius + 1.5, @radius, own.x.abs()) * smoothstep(0, 0.8, own.y)
    * smoothstep(@height - 0.5, @height - 1.5, own.y)
}

// Where a place on the tree is now, as it leans with the wind or wriggles from a tickle.
pub fn Acacia.bent(self, own: Vec2) -> Vec2 {
  wriggle = sin(@time * 13 - own.y * 0.9) * @giggle() * 0.035 * own.y
  (own + vec2(@lean * (own.y / 7).powi(2) + wriggle, 0)) * @size()
}

// The limbs part at the fork, and spread as they rise.
fn Acacia.on_limb(self, limb: F32, height: F32) -> Vec2 {
  rise = saturate((height - fork_height) / (@height - 0.7 - fork_height))
  spread = (rise * 0.45 + rise * rise * 0.55) * limb * @radius * 0.3
  crook = sin(height * 1.1 + F32(@seed % 50)) * 0.11 + sin(height * 2.3 + limb * 2) * rise * 0.12
  vec2(spread + crook * saturate(height), height)
}

pub fn Acacia.limbs(self) -> List<Stick> {
  fork = @on_limb(0, fork_height)
  var sticks = [
    Stick { from: vec2(0, -0.5), to: @on_limb(0, 0.5), from_radius: 0.42, to_radius: 0.21 },
    Stick { from: @on_limb(0, 0.5), to: fork, from_radius: 0.21, to_radius: 0.18 },
  ].list()
  for limb in -outer_limb..=outer_limb {
    for joint in 0..limb_joints {
      (low, high) = (F32(joint) / F32(limb_joints), F32(joint + 1) / F32(limb_joints))
      sticks.push(Stick {
        from: @on_limb(F32(limb), mix(fork_height, @height - 0.6, low)),
        to: @on_limb(F32(limb), mix(fork_height, @height - 0.6, high)),
        from_radius: mix(0.12, 0.035, low),
        to_radius: mix(0.12, 0.035, high),
      })
    }
  }

  sticks
}

// A twig slopes up from the nearest limb.
pub fn Acacia.wood_of(self, sprig: Sprig) -> Stick {
  limb = clamp(round(sprig.tip.x / @radius * 3), -F32(outer_limb), F32(outer_limb))
  gap = (sprig.tip.x - @on_limb(limb, sprig.tip.y).x).abs()
  base = @on_limb(limb, sprig.tip.y - 0.2 - gap * (0.14 + chance(sprig.seed, 0) * 0.08))
  Stick { from: base, to: sprig.tip, from_radius: 0.03, to_radius: 0.012 }
}

// Whether a place in the picture is on the tree's wood or leaves, or within a fingertip of them.
pub fn Acacia.is_at(self, at: Vec2, twigs: [Sprig]) -> Bool {
  own = @cutout.from_picture(at)

  // The trunk's first stick begins under the ground, where it isn't drawn.
  if own.y < -fingertip or @opacity() <= unseen_opacity { return false }
  @limbs().any(limb => @distance_to(limb, own) < fingertip)
    or twigs.any(twig => (@bent(twig.tip) - own).length() < 0.3 * @size() + fingertip)
}

// How far a place on the cutout is from the edge of one of its sticks.
pub fn Acacia.distance_to(self, stick: Stick, own: Vec2) -> F32 {
  (from, to) = (@bent(stick.from), @bent(stick.to))
  taper(own, from, to, stick.from_radius * @size(), stick.to_radius * @size())
}

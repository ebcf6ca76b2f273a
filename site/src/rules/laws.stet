// The brief's rules, as the claims in the other files state them. Most compare what `was` with what
// is `now`. Nothing here runs, so don't share it with the code: one slip would then change both.
import ./crown { Crown }
import ./plain { Spot }
import ./tree { Tree, withering_ticks }
import ./twig { Twig }

spec fn squared_distance(from: Spot, to: Spot) -> Int {
  (to.x - from.x) * (to.x - from.x) + (to.y - from.y) * (to.y - from.y)
}

pub spec fn are_apart(tree: Spot, other: Spot) -> Bool { squared_distance(tree, other) > 600 * 600 }

// Shapes last, and each leaf is eaten once.

// A twig never lengthens or moves. Its leaves are those numbered from `eaten` up to `sprouted`, so
// as long as neither count falls, a leaf that's been eaten never returns.
pub spec fn twig_lasts(was: Twig, now: Twig) -> Bool {
  now.height == was.height
    and now.wild_offset == was.wild_offset
    and now.nips >= was.nips
    and now.offset().abs() <= was.offset().abs()
    and now.eaten >= was.eaten
    and now.sprouted >= was.sprouted
}

pub spec fn crown_lasts(was: Crown, now: Crown) -> Bool {
  now.twigs.size == was.twigs.size and every k, twig in was.twigs { twig_lasts(twig, now.twigs[k]) }
}

pub spec fn tree_lasts(was: Tree, now: Tree) -> Bool {
  now.place == was.place
    and now.lifespan == was.lifespan
    and was.age <= now.age <= was.age + 1
    and crown_lasts(was.crown, now.crown)
}

// Every tree stays, with its shape, until its last tick of withering.
pub spec fn shapes_last(before: [Tree], after: [Tree]) -> Bool {
  every was in before {
    was.age + 1 >= was.lifespan + withering_ticks or any now in after { tree_lasts(was, now) }
  }
}

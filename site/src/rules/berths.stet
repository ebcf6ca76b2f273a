// Whether a giraffe can go to a side of a tree, by its own choice or when it's called.
import ./giraffe { Giraffe }
import ./kin { Berth, Kin, Side }
import ./tree { Tree }

pub fn has_leaves(tree: Tree, kin: Kin, side: Side) -> Bool {
  tree.is_grown() and tree.crown.twigs.any(twig => kin.can_browse(twig, side))
}

// It's free, and has leaves for this giraffe.
pub fn is_open(tree: Tree, kin: Kin, side: Side, herd: [Giraffe]) -> Bool {
  is_free = not herd.any(other => other.holds(Berth { tree: tree.place, side }))
  is_free and has_leaves(tree, kin, side)
}

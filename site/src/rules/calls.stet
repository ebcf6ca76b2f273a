// Whether a giraffe can answer the viewer's call to a tree, and which side it takes.
import ./berths { has_leaves, is_open }
import ./giraffe { Giraffe }
import ./kin { Side }
import ./laws
import ./tree { Tree }

pub type Answer = coming(Side) | too_young | dead | already_there | on_its_way | no_leaves | no_room

pub fn answer(called: Giraffe, herd: [Giraffe], tree: Tree) -> Answer {
  claim laws.is_the_answer(result, called, herd, tree)

  if tree.is_dead() { return :dead }
  if not tree.is_grown() { return :too_young }
  if called.is_at(tree.place) { return :already_there }
  if called.is_heading_for(tree.place) { return :on_its_way }
  if not Side.all.any(side => has_leaves(tree, called.kin, side)) { return :no_leaves }

  // The two walks end equally far from the trunk, so the shorter is to the side that it's on.
  sides: [Side; 2] = if called.place.x <= tree.place.x { [:west, :east] } else { [:east, :west] }
  for side in sides {
    if is_open(tree, called.kin, side, herd) { return :coming(side) }
  }

  :no_room
}

// A giraffe only sets out for food, so a call lapses if that goes before the giraffe has set out.
pub fn has_lapsed(called: Giraffe, trees: [Tree]) -> Bool {
  berth = called.call else return false
  called.activity is not :walking(_)
    and not trees.any(tree => tree.place == berth.tree and has_leaves(tree, called.kin, berth.side))
}

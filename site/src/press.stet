// One press of a finger, from when it comes down until it lifts.
import ./rules/plain { Spot }
import ./touch { Target }

// A press is spent once it has opened a diary, and then neither taps nor drags.
pub type Press = unpressed | on(Target) | spent

// A hold is of the tree that was under the finger as it came down.
pub fn Press.held_tree(self) -> Spot? {
  if self is :on(:tree(place)) { place } else { none }
}

// A tap is of what's under the finger as it lifts, unless it came down on a giraffe, which may have
// walked on since.
pub fn Press.lift(edit self, under_finger: Target) -> Target {
  if replace(edit self, :unpressed) is :on(:giraffe(kin)) { :giraffe(kin) } else { under_finger }
}

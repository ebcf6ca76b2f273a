// The keys, which can do all that a pointer can.
import widgets/shortcuts { Command }
import ./touch { Wish }
import ./vane { eighth_turn }

pub const commands: List<Command<Wish>> = [
  Command { id: Wish.turn_wind(eighth_turn), label: "Turn the wind left", keys: "left" },
  Command { id: Wish.turn_wind(-eighth_turn), label: "Turn the wind right", keys: "right" },
  Command { id: Wish.tickle_a_tree, label: "Tickle a tree", keys: "t" },
  Command { id: Wish.plant_a_grove, label: "Plant a grove", keys: "p" },
  Command { id: Wish.follow_the_next, label: "Follow a giraffe", keys: "g" },
  Command { id: Wish.step_back, label: "See the whole plain", keys: "escape" },
  Command { id: Wish.change_pace, label: "Hurry time along", keys: "h" },
]

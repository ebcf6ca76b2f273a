// The keys, which can do all that a pointer can.
import shading { vec2 }
import widgets/shortcuts { Command }
import ./camera { window_middle }
import ./touch { Wish }
import ./vane { eighth_turn }

pub const commands: List<Command<Wish>> = [
  Command { id: Wish.turn_wind(eighth_turn), label: "Turn the wind left", keys: "left" },
  Command { id: Wish.turn_wind(-eighth_turn), label: "Turn the wind right", keys: "right" },
  Command { id: Wish.blow_harder(0.2), label: "Blow harder", keys: "up" },
  Command { id: Wish.blow_harder(-0.2), label: "Blow softer", keys: "down" },
  Command { id: Wish.zoom(1.25), label: "Zoom in", keys: "plus" },
  Command { id: Wish.zoom(1.25), label: "Zoom in", keys: "shift+plus" },
  Command { id: Wish.zoom(1.25), label: "Zoom in", keys: "=" },
  Command { id: Wish.zoom(0.8), label: "Zoom out", keys: "-" },
  Command { id: look(-1, 0), label: "Look left", keys: "shift+left" },
  Command { id: look(1, 0), label: "Look right", keys: "shift+right" },
  Command { id: look(0, -1), label: "Look up", keys: "shift+up" },
  Command { id: look(0, 1), label: "Look down", keys: "shift+down" },
  Command { id: Wish.tickle_a_tree, label: "Tickle a tree", keys: "t" },
  Command { id: Wish.plant_a_grove, label: "Plant a grove", keys: "p" },
  Command { id: Wish.follow_the_next, label: "Follow a giraffe", keys: "g" },
  Command { id: Wish.read_the_next, label: "Read a tree", keys: "r" },
  Command { id: Wish.step_back, label: "See the whole plain", keys: "escape" },
  Command { id: Wish.change_pace, label: "Hurry time along", keys: "h" },
]

// Whether a key that's held down asks for its wish again and again.
pub table repeats(wish: Wish) -> Bool {
  :turn_wind(_) or :blow_harder(_) or :steer(_, _, _) or :zoom(_) or :step_back => true
  else => false
}

// The view moves by a tenth of the window, so the picture goes the other way.
fn look(right: F32, down: F32) -> Wish { :steer(window_middle, vec2(right, down) * -0.1, 1) }

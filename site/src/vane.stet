// The weather vane, which shows the wind and turns it.
import icons { Icon }
import math { pi }
import ./play
import ./steady { Steady }

pub const eighth_turn = pi / 4.0

// A wind is named for where it comes from, which is opposite to the way that it blows.
const sources: [Str; 8] = [
  "west", "southwest", "south", "southeast", "east", "northeast", "north", "northwest",
]

fn source_of(degrees: Int) -> Str { sources[(degrees + 22).floor_mod(360) / 45] }

expect source_of(0) == "west" and source_of(90) == "south" and source_of(-400) == "northwest"

pub view Vane() {
  <section class="vane leaf" aria-label="Wind">
    <button
      class="ghost icon"
      aria-label="Turn the wind left"
      data-tip="Turn the wind left"
      data-tip-keys="←"
      on.click={play.ask(:turn_wind(eighth_turn))}
    >
      <Icon name={icons.rotate_ccw}/>
    </button>
    <svg viewBox="-24 -24 48 48" aria-hidden="true">
      <circle r="22"/>
      <path d="M18 0 6-8v6H-7l-5-6h-6l4 8-4 8h6l5-6H6v6z" transform="rotate({-play.wind_degrees})"/>
    </svg>
    <button
      class="ghost icon"
      aria-label="Turn the wind right"
      data-tip="Turn the wind right"
      data-tip-keys="→"
      on.click={play.ask(:turn_wind(-eighth_turn))}
    >
      <Icon name={icons.rotate_cw}/>
    </button>
    <p><Steady words={:wind}>"Wind from the {source_of(play.wind_degrees)}"</Steady></p>
  </section>
}

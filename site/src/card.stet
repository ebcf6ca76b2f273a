// The card that shows what a followed giraffe is thinking: each mouthful at this tree, against what
// it has lately averaged elsewhere.
import icons { Icon }
import ./rules/diary { Tally }
import ./rules/giraffe { Giraffe }
import ./rules/kin { Kin }

// Three leaves that are perfectly sweet.
const best_mouthful = 300
const most_bars = 20

// `gone` is how many of the leaves that it has swallowed came from trees that have gone.
pub data Thoughts {
  kin: Kin,
  mouthfuls: List<Size>,
  standard: Int,
  swallowed: Int,
  gone: Int,
  verdict: Text,
}

pub fn Thoughts.of(giraffe: Giraffe, gone: Tally) -> Thoughts {
  mouthfuls = giraffe.appetite.mouthfuls
  Thoughts {
    kin: giraffe.kin,
    mouthfuls: mouthfuls[max(mouthfuls.size - most_bars, 0)..],
    standard: giraffe.appetite.last_standard,
    swallowed: giraffe.swallowed,
    gone: gone.eaten_by(giraffe.kin),
    verdict: verdict_of(giraffe),
  }
}

fn verdict_of(giraffe: Giraffe) -> Text {
  match (giraffe.activity, giraffe.appetite.mouthfuls.last()) {
    (:browsing(_, _, _), none) => "Reaching for a first taste."
    (:browsing(_, _, _), some(_)) => "Still as good as elsewhere. Staying."
    (_, some(0)) => "Nothing left within reach. Moving on."
    (_, some(_)) => "That was worse than elsewhere. Moving on."
    (_, none) => "Looking for a tree."
  }
}

fn Thoughts.facts(self) -> Text {
  (height, leaves) = ((F64(@kin.height) / 100.0).to_fixed(1), @swallowed.with_commas())
  if @gone == 0 { return "{height} m tall, {leaves} leaves eaten" }
  whose = @kin.pronouns.possessive
  "{height} m tall. {@gone.with_commas()} of {whose} {leaves} leaves came from trees that have gone."
}

fn bar_height(worth: Int) -> F64 { F64(worth) * 60.0 / F64(best_mouthful) }

pub view Card(thoughts: Thoughts, on.close) {
  line = 62.0 - bar_height(thoughts.standard)

  <aside class="thoughts leaf" aria-label="The giraffe that you're following">
    <h2>{thoughts.kin.title}</h2>
    <button class="ghost icon small" aria-label="Stop following" on.click={on.close()}>
      <Icon name={icons.x}/>
    </button>
    <p class="facts" class.gone={thoughts.gone > 0}>{thoughts.facts()}</p>
    <svg
      viewBox="0 0 220 64"
      preserveAspectRatio="none"
      role="img"
      aria-label="The worth of each mouthful at this tree"
    >
      for k, worth in thoughts.mouthfuls key k {
        height = max(bar_height(worth), 1.5)
        <rect
          class.poor={worth < thoughts.standard}
          x={k * 11 + 1}
          y={62.0 - height}
          width="8"
          height={height}
          rx="2"
        />
      }
      <line x1="0" x2="220" y1={line} y2={line}/>
    </svg>
    <p class="facts">"Each bar is a mouthful. The line is the recent average elsewhere."</p>
    <p class="verdict">{thoughts.verdict}</p>
  </aside>
}

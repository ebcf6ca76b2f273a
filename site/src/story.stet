// The storyteller, who puts what's happening into a line at the foot of the page. No line may be
// longer than the one in steady.stet.
import ./planting { Outcome }
import ./rules/calls { Answer }
import ./rules/choice { Choice }
import ./rules/giraffe { Giraffe }
import ./rules/kin { Kin }
import ./rules/savanna { Savanna }

// A line stays up for this many seconds, unless the viewer does something.
const reading_time: F32 = 7

pub type Story {
  pub readonly line: Text =
    "A nibbled tree warns its neighbors, so the giraffes walk into the wind, ahead of the news.",
  seconds_shown: F32 = -3,
}

pub fn Story.new() -> Story { Story {} }

pub fn Story.step(edit self, seconds: F32) { @seconds_shown += seconds }

pub fn Story.tell(edit self, line: Str) { (@line, @seconds_shown) = (line, 0) }

// Tells of the last tick. While a giraffe is being followed, the story is about it alone.
// Otherwise a choice is only told once the last line has been read.
pub fn Story.narrate(edit self, savanna: Savanna, followed: Kin?) {
  for made in savanna.choices {
    if followed == made.kin or (followed is none and @seconds_shown >= reading_time) {
      @tell(of_choice(made, savanna.herd[Int(made.kin)].appetite.mouthfuls))
    }
  }

  for kin in savanna.lapsed {
    if followed is none or followed == kin { @tell(of_lapsed_call(kin)) }
  }
}

pub const tickled = "The tree giggles, and cries “Giraffe!” Its neighbors downwind will believe it."

pub const tickled_too_late = "That old tree has died, and has nothing more to say."

pub const diary_opened =
  "The tree opens its diary. Each ghost is a length that a giraffe nipped off."

pub const sender_has_gone = "The tree that sent that warning has gone."

pub const diary_has_gone = "The old tree has withered away, and its diary has gone with it."

pub const wind_turned =
  "The wind swings round. The warnings go with it, and the herd will think again."

// A strength runs from 0.0 to 1.0.
pub fn of_wind(was: F64, now: F64) -> Str {
  if now > 0.99 { return "The wind blows as hard as it can." }
  if now < 0.01 { return "The wind is the faintest breath." }
  if now > was { "The wind freshens, and hurries the warnings on." } else { "The wind drops." }
}

pub table of_planting(outcome: Outcome) -> Str {
  :planted(1)                 => "One tree springs up, which is all that there's room for."
  :planted(_)                 => "A grove springs up, sweet and unsuspecting."
  :refused(:plain_is_full)    => "The plain has all the trees that it can hold."
  :refused(:beyond_the_plain) => "Acacias won't grow this far out. Try nearer the middle of the plain."
  :refused(:too_near_a_tree)  => "There's no room for another tree there."
}

pub table introduction(kin: Kin) -> Str {
  :mosi  => "Old Mosi eats where nobody else can reach, and waits for no one."
  :zuri  => "Zuri is Pip's mother. She'll pass up a fine tree to stay near someone smaller."
  :amani => "Amani likes company, as long as it doesn't cost her too much of her dinner."
  :jabu  => "Jabu is nearly grown, and has begun to wander off by himself."
  :nia   => "Nia is taller than exactly one giraffe, and keeps an eye on him."
  :pip   => "Pip trims the lowest boughs, as near to his mother as he can."
}

pub fn of_call(called: Giraffe, answer: Answer) -> Text {
  name = called.kin.title
  (subject, whose) = (called.kin.pronouns.subject, called.kin.pronouns.possessive)
  match answer {
    :coming(_) if called.activity is :browsing(_, _, _) =>
      "{name} is coming, as soon as {subject} has finished eating."
    :coming(_) => "{name} hears your call, and is coming."
    :too_young => "This tree is too young for {name} to eat."
    :dead => "This tree has died, and has nothing left for {name}."
    :already_there => "{name} is already there."
    :on_its_way => "{name} is already on {whose} way."
    :no_leaves => "{name} can see no leaves at {whose} height on this tree."
    :no_room => "There's no room for {name} at this tree."
  }
}

fn of_lapsed_call(kin: Kin) -> Text {
  "{kin.title} isn't coming after all, since that tree has nothing left."
}

// `mouthfuls` are those of the visit that has just ended.
fn of_choice(made: Choice, mouthfuls: [Size]) -> Text {
  "{why_it_left(made.kin.title, mouthfuls)} {where_it_goes(made)}"
}

fn why_it_left(name: Str, mouthfuls: [Size]) -> Text {
  match mouthfuls {
    [] => "{name} is hungry."
    [.., 0] => "{name} can reach no more leaves."
    [_] => "One poor taste is enough for {name}."
    else => "After {mouthfuls.size} mouthfuls, {name} finds the pickings poor."
  }
}

fn where_it_goes(made: Choice) -> Text {
  (subject, friend) = (made.kin.pronouns.capitalized, made.companion.title)
  match (made.course, made.is_together) {
    (:upwind, true) => "{subject} walks into the wind, and keeps near {friend}."
    (:upwind, false) => "{subject} walks into the wind without {friend}."
    (:downwind, true) => "{subject} turns from the wind to stay near {friend}."
    (:downwind, false) => "{subject} takes a chance on a crown downwind."
    (:circling_back, true) => "{subject} circles back with {friend}, to start again."
    (:circling_back, false) => "{subject} finds nothing good upwind, and circles back."
    (:called, _) => "{subject} sets out to answer your call."
  }
}

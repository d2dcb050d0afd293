// What a picture can't settle, as questions for someone who knows the ground.
import ./answers { Seen }
import ./runs { Run }
import ./survey { Survey }

pub table Doubt | question: Str {
  way           | "I couldn’t tell what kind of way this is. Who uses it, and can a car get along it?"
  surface       | "I couldn’t tell the surface. Is it paved?"
  hidden        | "I couldn’t see this part. Does the way go through, and what is its surface?"
  crossing      | "How do people cross the water: by a bridge, by a ford, or not at all?"
  bridge        | "Is the bridge still standing, and can it carry a loaded truck?"
  ford          | "Can vehicles use the ford after rain? In which months is it too deep?"
  culvert       | "The stream seems to pass under the road. Does it flood or wash out here?"
}

pub type Question = Run<Doubt>

fn Doubt.arises(self, seen: Seen) -> Bool {
  is_visible = seen.sight == :clear
  match self {
    :way => seen.way == :unsure
    :surface => is_visible and seen.surface == :unsure
    :hidden => not is_visible
    :crossing => if is_visible { seen.water == :unsure } else { seen.water != :dry }
    :bridge => is_visible and seen.water == :bridge
    :ford => is_visible and seen.water == :ford
    :culvert => is_visible and seen.water == :culvert
  }
}

// A doubt is asked about once for as far as it lasts, even where that's several stretches.
fn questions_about(doubt: Doubt, survey: Survey) -> List<Question> {
  survey.seen
    .map(seen => doubt.arises(seen)).all
    .filter(run => run.value)
    .map(run => Question { from: run.from, to: run.to, value: doubt })
}

// They're in the order that someone would come to them on the road.
pub fn questions(survey: Survey) -> List<Question> {
  Doubt.all.flat_map(doubt => questions_about(doubt, survey)).sorted_by(question => question.from)
}

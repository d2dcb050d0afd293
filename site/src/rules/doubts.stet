// What a picture can't settle, as questions for someone who knows the ground.
import ./answers { Seen }
import ./guide
import ./runs { Run }
import ./survey { Survey }

pub table Doubt | question: Str {
  way           | "I couldn’t tell what kind of way this is. Who uses it, and can a car get along it?"
  surface       | "I couldn’t tell the surface. Is it paved?"
  hidden        | "I couldn’t see this part. Does the way go through, and what is its surface?"
  crossing      | "How do people cross the water: by a bridge, by a ford, or not at all?"
  bridge        | "Is the bridge still standing, and can it carry a loaded truck?"
  ford          | "Can vehicles use the ford after rain? In which months is it too deep?"
  culvert       | "The stream seems to pass under the road. Does it flood or wash out here?"
}

pub type Question = Run<Doubt>

fn Doubt.arises(self, seen: Seen) -> Bool {
  // Someone is asked about just what the labels leave unknown, and about each crossing.
  spec given = guide.labels(seen)
  claim result == match self {
    :way => given.has(:unknown_way)
    :surface => not (given.has(:paved)
      or given.has(:unpaved)
      or given.has(:guessed_line)
      or given.has(:guessed_both))
    :hidden => given.has(:guessed_line) or given.has(:guessed_both)
    :crossing => given.has(:guessed_crossing) or given.has(:guessed_both)
    :bridge => given.has(:bridge)
    :ford => given.has(:ford)
    :culvert => seen.water == :culvert and not given.has(:guessed_both)
  }

  is_visible = seen.sight == :clear
  match self {
    :way => seen.way == :unsure
    :surface => is_visible and seen.surface == :unsure
    :hidden => not is_visible
    :crossing => if is_visible { seen.water == :unsure } else { seen.water != :dry }
    :bridge => is_visible and seen.water == :bridge
    :ford => is_visible and seen.water == :ford
    :culvert => is_visible and seen.water == :culvert
  }
}

// A question is about a part of the road, and its doubt arises all along that part.
spec fn is_warranted(asked: Question, survey: Survey) -> Bool {
  asked.from < asked.to and every meter in asked.from..asked.to {
    survey.seen.at(meter) is some(seen) and asked.value.arises(seen)
  }
}

spec fn is_asked_wherever_it_arises(doubt: Doubt, survey: Survey, all_asked: [Question]) -> Bool {
  every meter in 0..survey.length() {
    if survey.seen.at(meter) is some(seen) and doubt.arises(seen) {
      any asked in all_asked { asked.value == doubt and asked.has(meter) }
    }
  }
}

// A doubt is asked about once for as far as it lasts, even where that's several stretches.
fn questions_about(doubt: Doubt, survey: Survey) -> List<Question> {
  claim every asked in result { is_warranted(asked, survey) }
  claim is_asked_wherever_it_arises(doubt, survey, result)

  survey.seen
    .map(seen => doubt.arises(seen)).all
    .filter(run => run.value)
    .map(run => Question { from: run.from, to: run.to, value: doubt })
}

// They're in the order that someone would come to them on the road.
pub fn questions(survey: Survey) -> List<Question> {
  claim every i in 1..result.size { result[i - 1].from <= result[i].from }

  claim every asked in result { is_warranted(asked, survey) }
  claim every doubt: Doubt { is_asked_wherever_it_arises(doubt, survey, result) }

  var found = List<Question>()
  for i, doubt in Doubt.all {
    invariant every asked in found { is_warranted(asked, survey) }
    invariant every earlier in Doubt.all[..i] {
      is_asked_wherever_it_arises(earlier, survey, found)
    }

    found.append(questions_about(doubt, survey))
  }

  found.sorted_by(question => question.from)
}

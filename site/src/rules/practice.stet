// A made-up road to learn on.
import ./answers { Answer, Topic }
import ./road { Road }
import ./survey { Mark, Survey }

const length = 800

// The picture in words, for someone who can't see it.
pub const description = "The practice road from above. It’s wide and gray until 260 m, wide and "
  + "earth-colored until 360 m, and then two ruts. A deck spans a stream from 140 to 170 m. The "
  + "ruts dip into water from 460 to 480 m. Trees cover them from 580 to 740 m, and a stream runs "
  + "under those trees from 650 to 670 m."

pub fn blank_road() -> Road {
  Road {
    name: "Kalema farm road",
    start: "Kalema village",
    end: "the farm",
    survey: Survey(length),
  }
}

// What an experienced mapper would say. The practice picture is drawn from these answers.
pub fn solution() -> Survey {
  var solved = Survey(length)
  for mark in [
    Mark { from: 0, to: 360, value: :way(:road) },
    Mark { from: 360, to: 800, value: :way(:track) },
    Mark { from: 580, to: 740, value: :sight(:trees) },
    Mark { from: 0, to: 260, value: :surface(:paved) },
    Mark { from: 260, to: 580, value: :surface(:unpaved) },
    Mark { from: 740, to: 800, value: :surface(:unpaved) },
    Mark { from: 140, to: 170, value: :water(:bridge) },
    Mark { from: 460, to: 480, value: :water(:ford) },
    Mark { from: 650, to: 670, value: :water(:unsure) },
  ] {
    solved.add(mark)
  }

  solved
}

// How many meters out she may be about where something starts or stops.
const slack = 20

// A mark may overshoot what's really there, but it has to be on it somewhere.
fn is_fair(mark: Mark, meter: Size, solved: Survey) -> Bool {
  answer = mark.value
  is_hidden = solved.seen.at(meter)?.sight != some(:clear)
  if is_hidden and answer is :surface(_) | :way(:unsure) { return true }
  nearby = solved.seen.touching(max(meter - slack, mark.from), min(meter + slack + 1, mark.to))
  nearby.any(run => run.value.answer_to(answer.topic()) == answer)
}

// The first part of the solution that she has overlooked or answered differently.
pub fn first_miss(answered: Survey, topic: Topic) -> Mark? {
  (solved, given) = (solution(), answered.lane(topic))
  for expected in solved.lane(topic).all {
    marks = given.touching(expected.from, expected.to)
    if not expected.value.is_blank() and marks.all(mark => mark.value != expected.value) {
      return expected
    }

    for mark in marks {
      for meter in max(mark.from, expected.from)..min(mark.to, expected.to) {
        if not is_fair(mark, meter, solved) { return expected }
      }
    }
  }

  none
}

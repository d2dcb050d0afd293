// A made-up road to learn on.
import ./road { Road }
import ./survey { Mark, Survey }

const length = 800

pub fn blank_road() -> Road {
  Road {
    name: "Kalema farm road",
    start: "Kalema village",
    end: "the farm",
    survey: Survey(length),
  }
}

// What an experienced mapper would say. The practice picture is drawn from these answers.
pub fn solution() -> Survey {
  var solved = Survey(length)
  for mark in [
    Mark { from: 0, to: 360, value: :way(:road) },
    Mark { from: 360, to: 800, value: :way(:track) },
    Mark { from: 580, to: 740, value: :sight(:trees) },
    Mark { from: 0, to: 260, value: :surface(:paved) },
    Mark { from: 260, to: 580, value: :surface(:unpaved) },
    Mark { from: 740, to: 800, value: :surface(:unpaved) },
    Mark { from: 140, to: 170, value: :water(:bridge) },
    Mark { from: 460, to: 480, value: :water(:ford) },
    Mark { from: 650, to: 670, value: :water(:unsure) },
  ] {
    solved.add(mark)
  }

  solved
}

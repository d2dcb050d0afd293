// The texts about a road that she copies, passes on or follows in her editor.
import ./distances { meters, span_text }
import ./doubts { Question }
import ./road { Road }
import ./stretches { Stretch }

// One key=value to a line, which is what map editors take as a paste.
pub fn labels_text(stretch: Stretch) -> Text { stretch.value.texts().join("\n") }

fn heading(road: Road) -> Text {
  "{road.title()}. Distances are from {road.start_name()}, going toward {road.end_name()}."
}

pub fn stretches_text(road: Road) -> Text {
  var text = "Labels for {heading(road)}"
  for i, stretch in road.stretches() {
    text += "\n\nStretch {i + 1}: {span_text(stretch.from, stretch.to)}\n{labels_text(stretch)}"
  }

  text
}

// Where someone local should look. It's none unless her line is open.
pub fn whereabouts(road: Road, asked: Question) -> Text? {
  traced = try road.line
  "near {traced.value.middle_of(asked.from, asked.to).text()}"
}

pub fn questions_text(road: Road) -> Text {
  var text = "Questions about {heading(road)}\n"
  for i, asked in doubts.questions(road.survey) {
    near = whereabouts(road, asked).map(place => ", {place}") else ""
    text += "\n{i + 1}. At {span_text(asked.from, asked.to)}{near}: {asked.value.question}"
  }

  text
}

pub fn splitting_advice(road: Road) -> Text {
  points = road.stretches()[1..].map(stretch => meters(stretch.from))
  last = points.last() else return "Your line needs no splitting."
  if points.size == 1 { return "Split your line at {last}." }
  "Split your line at {points[..points.size - 1].join(", ")} and {last}."
}

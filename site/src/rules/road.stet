// A road with its names, and the texts about it that a volunteer passes on.
import json { Json }
import unicode
import ./answers { Seen }
import ./doubts { Question }
import ./her_labels { HerLabels }
import ./line { Line }
import ./line_file { Opened }
import ./stretches { Stretch }
import ./survey { Survey }

pub const longest = 100_000

pub type Length = Int where 1 <= it <= longest, "Give a whole number of meters, from 1 to 100,000."

// `start` and `end` are landmarks. Any of the three names may be left blank.
// The line is frozen so that the steps of her undo can share it. Its labels have a field of their
// own, so that an earlier version of the page can still read the line.
pub data Road is Json {
  name: Text = "",
  start: Text = "",
  end: Text = "",
  survey: Survey,
  line: Frozen<Line>? = none,
  labels: HerLabels = HerLabels.empty(),
}
  where 1 <= survey.seen.length <= longest
    and (line is not some(traced) or traced.length == survey.seen.length)
    and (line is not none or labels.kept.is_empty())

// Gives the road its line's length. Her answers are treated as with any new length.
pub fn Road.with_line(self, opened: Opened) -> Road {
  claim result.line is some(traced) and identical(traced.value, opened.line)
  claim identical(result.labels, opened.labels)
  claim result.survey.length() == opened.line.length
  claim every meter in 0..result.survey.length() {
    result.survey.seen.at(meter) == some(@survey.seen.at(meter) else Seen {})
  }

  claim result.name == @name and result.start == @start and result.end == @end

  var survey = copy @survey
  survey.resize(opened.line.length)
  Road { ..self, survey, line: Frozen.of(opened.line), labels: opened.labels }
}

pub fn Road.without_line(take self) -> Road {
  Road { ..self, line: none, labels: HerLabels.empty() }
}

pub fn Road.stretches(self) -> List<Stretch> { stretches.of(@survey, @labels) }

fn or_else(name: Str, fallback: Str) -> Text {
  trimmed = unicode.trim(name)
  if trimmed.is_empty() { fallback } else { trimmed }
}

pub fn Road.title(self) -> Text { or_else(@name, "Unnamed road") }
pub fn Road.start_name(self) -> Text { or_else(@start, "the start") }
pub fn Road.end_name(self) -> Text { or_else(@end, "the end") }

const file_ending = ", labeled.geojson"

// In bytes. The claim about files in app.stet says why.
const longest_file_name = 238

// A long name is cut before a letter that doesn't fit with its accents, unless that leaves none.
pub fn Road.file_name(self) -> Text {
  claim result.size <= longest_file_name and result.ends_with(file_ending)

  title = @title()
  room = longest_file_name - file_ending.size
  whole = unicode.grapheme_start(title, room)
  "{title.first_bytes(if whole > 0 { whole } else { room })}{file_ending}"
}

pub fn meters(distance: Int) -> Text { "{distance.with_commas()} m" }
pub fn span_text(from: Int, to: Int) -> Text { "{from.with_commas()}–{meters(to)}" }

// One key=value to a line, which is what map editors take as a paste.
pub fn labels_text(stretch: Stretch) -> Text { stretch.value.texts().join("\n") }

fn Road.heading(self) -> Text {
  "{@title()}. Distances are from {@start_name()}, going toward {@end_name()}."
}

pub fn Road.stretches_text(self) -> Text {
  var text = "Labels for {@heading()}"
  for i, stretch in @stretches() {
    text += "\n\nStretch {i + 1}: {span_text(stretch.from, stretch.to)}\n{labels_text(stretch)}"
  }

  text
}

// Where someone local should look. It's none unless her line is open.
pub fn Road.whereabouts(self, asked: Question) -> Text? {
  traced = try @line
  "near {traced.value.middle_of(asked.from, asked.to).text()}"
}

pub fn Road.questions_text(self) -> Text {
  var text = "Questions about {@heading()}\n"
  for i, asked in doubts.questions(@survey) {
    near = @whereabouts(asked).map(place => ", {place}") else ""
    text += "\n{i + 1}. At {span_text(asked.from, asked.to)}{near}: {asked.value.question}"
  }

  text
}

pub fn Road.splitting_advice(self) -> Text {
  points = @stretches()[1..].map(stretch => meters(stretch.from))
  last = points.last() else return "Your line needs no splitting."
  if points.size == 1 { return "Split your line at {last}." }
  "Split your line at {points[..points.size - 1].join(", ")} and {last}."
}

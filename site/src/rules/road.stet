// A road as it's saved: its names, her answers, and any line that she has opened.
import json { Json }
import unicode
import ./answers { Seen }
import ./distances { longest }
import ./her_labels { HerLabels }
import ./line { Line }
import ./line_file { Opened }
import ./stretches { Stretch }
import ./survey { Survey }

// `start` and `end` are landmarks. Any of the three names may be left blank.
// The line is frozen so that the steps of her undo can share it. Its labels have a field of their
// own, so that an earlier version of the page can still read the line.
pub data Road is Json {
  name: Text = "",
  start: Text = "",
  end: Text = "",
  survey: Survey,
  line: Frozen<Line>? = none,
  labels: HerLabels = HerLabels.empty(),
}
  where 1 <= survey.seen.length <= longest
    and (line is not some(traced) or traced.length == survey.seen.length)
    and (line is not none or labels.kept.is_empty())

// Gives the road its line's length. Her answers are treated as with any new length.
pub fn Road.with_line(self, opened: Opened) -> Road {
  claim result.line is some(traced) and identical(traced.value, opened.line)
  claim identical(result.labels, opened.labels)
  claim result.survey.length() == opened.line.length
  claim every meter in 0..result.survey.length() {
    result.survey.seen.at(meter) == some(@survey.seen.at(meter) else Seen {})
  }

  claim result.name == @name and result.start == @start and result.end == @end

  var survey = copy @survey
  survey.resize(opened.line.length)
  Road { ..self, survey, line: Frozen.of(opened.line), labels: opened.labels }
}

pub fn Road.without_line(take self) -> Road {
  Road { ..self, line: none, labels: HerLabels.empty() }
}

pub fn Road.stretches(self) -> List<Stretch> { stretches.of(@survey, @labels) }

fn or_else(name: Str, fallback: Str) -> Text {
  trimmed = unicode.trim(name)
  if trimmed.is_empty() { fallback } else { trimmed }
}

pub fn Road.title(self) -> Text { or_else(@name, "Unnamed road") }
pub fn Road.start_name(self) -> Text { or_else(@start, "the start") }
pub fn Road.end_name(self) -> Text { or_else(@end, "the end") }

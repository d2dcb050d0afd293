// The labels that her line already had when she opened it.
import json { Json }

const most_characters = 255

// Unicode's line breaks. Pasted into a map editor, one could begin another label.
fn is_line_break(character: Char) -> Bool {
  character is '\n' | '\u{B}' | '\u{C}' | '\r' | '\u{85}' | '\u{2028}' | '\u{2029}'
}

fn is_short_line(text: Str) -> Bool {
  1 <= text.char_count() <= most_characters and not text.char_list().any(is_line_break)
}

fn is_label(key: Str, value: Str) -> Bool {
  is_short_line(key) and not key.has('=') and is_short_line(value)
}

// A feature's property. Its value is none if it can't be given as text.
pub data Property is Json { key: Text, value: Text? }

fn Property.label_value(self) -> Text? {
  value = try @value
  if is_label(@key, value) { value } else { none }
}

// `kept` has the labels that go on her stretches. `had` has every key that her line had, so that
// she can be told of any that's lost. Its value there is none if it can't be a label, or if it had
// several, since no one label could then stand for it. Both are in the file's order.
pub type HerLabels { pub readonly kept: Map<Text, Text>, pub readonly had: List<Property> }
  claim every key, value in @kept { is_label(key, value) }

pub HerLabels is Json

pub fn HerLabels.empty() -> HerLabels { HerLabels { kept: Map(), had: [] } }

// If a key is given twice, its last value counts, as it does in other programs.
fn labels_of(feature: [Property]) -> Map<Text, Text> {
  var labels = Map<Text, Text>()
  for key, value in Map.of(feature, property => (property.key, property.label_value())) {
    if value is some(text) { labels[key] = text }
  }

  labels
}

fn shared_labels(features: [List<Property>]) -> Map<Text, Text> {
  var shared = labels_of(features.first() else return Map())
  for feature in features[1..] {
    labels = labels_of(feature)
    shared.retain((key, value) => labels.get(key) == value)
  }

  shared
}

fn each_key_once(properties: [Property]) -> List<Property> {
  var values = Map<Text, Text?>()
  for property in properties {
    value = property.label_value()
    if values.get_or_insert(property.key, value) != value { values[property.key] = none }
  }

  values.map((key, value) => Property { key, value })
}

// These are the properties of each feature that makes up her line.
pub fn HerLabels.new(features: [List<Property>]) -> HerLabels {
  HerLabels { kept: shared_labels(features), had: each_key_once(features.flat_map(it => it)) }
}

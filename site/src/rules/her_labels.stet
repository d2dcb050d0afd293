// The labels that her line already had when she opened it.
import json { Json }

const most_characters = 255

// Unicode's line breaks. Pasted into a map editor, one could begin another label.
fn is_line_break(character: Char) -> Bool {
  character is '\n' | '\u{B}' | '\u{C}' | '\r' | '\u{85}' | '\u{2028}' | '\u{2029}'
}

fn is_short_line(text: Str) -> Bool {
  1 <= text.char_count() <= most_characters and not text.char_list().any(is_line_break)
}

fn is_label(key: Str, value: Str) -> Bool {
  is_short_line(key) and not key.has('=') and is_short_line(value)
}

// A feature's property. Its value is none if it can't be given as text.
pub data Property is Json { key: Text, value: Text? }

fn Property.label_value(self) -> Text? {
  value = try @value
  if is_label(@key, value) { value } else { none }
}

// `kept` has the labels that go on her stretches. `had` has every key that her line had, so that
// she can be told of any that's lost. Its value there is none if it can't be a label, or if it had
// several, since no one label could then stand for it. Both are in the file's order.
pub type HerLabels { pub readonly kept: Map<Text, Text>, pub readonly had: List<Property> }
  claim every key, value in @kept { is_label(key, value) }

pub HerLabels is Json

pub fn HerLabels.empty() -> HerLabels { HerLabels { kept: Map(), had: [] } }

// If a key is given twice, its last value counts, as it does in other programs.
fn labels_of(feature: [Property]) -> Map<Text, Text> {
  claim every key: Text { result.get(key) == value_in(feature, key) }

  var values = Map<Text, Text?>()
  for i, property in feature {
    invariant every key: Text { (values.get(key) else none) == value_in(feature[..i], key) }

    values[property.key] = property.label_value()
  }

  var labels = Map<Text, Text>()
  for key, value in values {
    invariant every done: Text {
      labels.get(done) == if _rest.has(done) { none } else { values.get(done) else none }
    }

    if value is some(text) { labels[key] = text }
  }

  labels
}

fn shared_labels(features: [List<Property>]) -> Map<Text, Text> {
  var shared = labels_of(features.first() else return Map())
  for i in 1..features.size {
    invariant every key, value in shared {
      every feature in features[..i] { value_in(feature, key) == some(value) }
    }

    invariant every key: Text {
      if value_in(features[0], key) is some(value)
          and every feature in features[..i] { value_in(feature, key) == some(value) } {
        shared.has(key)
      }
    }

    labels = labels_of(features[i])
    shared.retain((key, value) => labels.get(key) == value)
  }

  shared
}

fn each_key_once(properties: [Property]) -> List<Property> {
  claim every property in properties {
    any had in result { had.stands_for(property) }
  }

  claim every had in result {
    any property in properties { property.key == had.key }
  }

  var values = Map<Text, Text?>()
  for i, property in properties {
    invariant every done in properties[..i] {
      values.get(done.key) is some(value) and (value is none or value == done.value)
    }

    invariant every key, _ in values {
      any done in properties[..i] { done.key == key }
    }

    value = property.label_value()
    if values.get_or_insert(property.key, value) != value { values[property.key] = none }
  }

  values.map((key, value) => Property { key, value })
}

spec fn value_in(feature: [Property], key: Text) -> Text? {
  value = try (try feature.last_where(property => property.key == key)).value
  if is_label(key, value) { value } else { none }
}

spec fn Property.stands_for(self, property: Property) -> Bool {
  @key == property.key and (@value is none or @value == property.value)
}

// These are the properties of each feature that makes up her line.
pub fn HerLabels.new(features: [List<Property>]) -> HerLabels {
  // A label is kept just if every feature has it.
  claim every key, value in result.kept {
    every feature in features { value_in(feature, key) == some(value) }
  }

  claim every key: Text {
    if features.size > 0
        and value_in(features[0], key) is some(value)
        and every feature in features { value_in(feature, key) == some(value) } {
      result.kept.has(key)
    }
  }

  // No property is forgotten, and none is made up.
  claim every feature in features {
    every property in feature {
      any had in result.had { had.stands_for(property) }
    }
  }

  claim every had in result.had {
    any feature in features {
      any property in feature { property.key == had.key }
    }
  }

  HerLabels { kept: shared_labels(features), had: each_key_once(features.flat_map(it => it)) }
}

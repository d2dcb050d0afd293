// The labels of one stretch: the guide's, and then those that her line had.
import ./answers { Seen }
import ./guide { Label }
import ./her_labels { HerLabels }

// Each key has one value, and two of these are equal if they have the same labels in any order.
pub type Labels = Map<Text, Text>

// `from_guide` has those of the labels that the guide gives to every meter. The rest are hers.
pub data Labeling { labels: Labels, from_guide: List<Label>, is_guess: Bool }

pub fn Labeling.reason(self, key: Str) -> Text {
  @from_guide.first_where(label => label.key == key)?.reason else "It was on your line."
}

pub fn Labeling.texts(self) -> List<Text> { @labels.map((key, value) => "{key}={value}") }

// A key has the guide's value. Failing that it has hers, if it may go there.
spec fn value_at(seen: Seen, hers: HerLabels, key: Text) -> Text? {
  if guide.labels(seen).last_where(label => label.key == key) is some(label) { return label.value }
  if seen.sight != :clear and (key == "surface" or key == "bridge" or key == "ford") { return none }
  hers.kept.get(key)
}

pub spec fn gives(seen: Seen, hers: HerLabels, labels: Labels) -> Bool {
  every key: Text { labels.get(key) == value_at(seen, hers, key) }
}

// How the labels at one spot differ from her line's. A part that she couldn't see never gets a
// surface, a bridge or a ford, so any that her line had are withheld there.
pub data Changes { added: List<Label>, withholds: Bool }

fn needs_sight(key: Str) -> Bool { key == "surface" or key == "bridge" or key == "ford" }

fn is_added(label: Label, seen: Seen, hers: HerLabels) -> Bool {
  guide.labels(seen).has(label) and hers.kept.get(label.key) != label.value
}

pub fn changes_at(seen: Seen, hers: HerLabels) -> Changes {
  claim every label: Label {
    result.added.has(label)
      == (guide.labels(seen).has(label) and hers.kept.get(label.key) != label.value)
  }

  Changes {
    added: Label.all.filter(label => is_added(label, seen, hers)),
    withholds: seen.sight != :clear
      and (hers.kept.has("surface") or hers.kept.has("bridge") or hers.kept.has("ford")),
  }
}

// The guide's labels come first, and then hers in the file's order.
fn combined(given: [Label], withholds: Bool, hers: HerLabels) -> Labels {
  claim every key: Text {
    result.get(key) == combined_value(given, withholds, hers, key)
  }

  var labels = Labels()
  for i, label in given {
    invariant every key: Text { labels.get(key) == guides_value(given[..i], key) }

    labels[label.key] = label.value
  }

  for key, value in hers.kept {
    invariant every other: Text {
      labels.get(other)
        == if _rest.has(other) {
          guides_value(given, other)
        } else {
          combined_value(given, withholds, hers, other)
        }
    }

    if not labels.has(key) and not (withholds and needs_sight(key)) { labels[key] = value }
  }

  labels
}

// `answers` are all that she gave along one stretch. They can differ, though its labels don't.
pub fn Labeling.new(answers: [Seen], changes: Changes, hers: HerLabels) -> Labeling {
  proved require not answers.is_empty()
    and every seen in answers { changes_at(seen, hers) == changes }
  claim every seen in answers { gives(seen, hers, result.labels) }
  claim result.is_guess == any seen in answers {
    seen.sight != :clear or seen.way == :unsure or seen.water == :unsure
  }

  from_guide =
    guide.labels(answers[0]).filter(label => answers.all(seen => guide.labels(seen).has(label)))

  prove every label in changes.added { from_guide.has(label) }
  prove every seen in answers {
    every key: Text {
      combined_value(from_guide, changes.withholds, hers, key) == value_at(seen, hers, key)
    }
  } by {
    shared_is_enough(seen, from_guide, hers, key)
  }

  Labeling {
    labels: combined(from_guide, changes.withholds, hers),
    from_guide,
    is_guess: answers.any(seen => guide.is_guess(guide.labels(seen))),
  }
}

spec fn guides_value(given: [Label], key: Text) -> Text? {
  (try given.last_where(label => label.key == key)).value
}

spec fn combined_value(given: [Label], withholds: Bool, hers: HerLabels, key: Text) -> Text? {
  if guides_value(given, key) is some(value) { return value }
  if withholds and needs_sight(key) { none } else { hers.kept.get(key) }
}

// Where the guide gives a label to only part of a stretch, it's one of hers too.
proof fn shared_is_enough(seen: Seen, shared: [Label], hers: HerLabels, key: Text) {
  require every label in shared { guide.labels(seen).has(label) }
  require every label in changes_at(seen, hers).added { shared.has(label) }
  claim combined_value(shared, changes_at(seen, hers).withholds, hers, key)
    == value_at(seen, hers, key)

  if shared.last_where(label => label.key == key) is none
      and guide.labels(seen).last_where(label => label.key == key) is some(label) {
    prove not changes_at(seen, hers).added.has(label)
    prove hers.kept.get(key) == label.value
  }
}

proof fn guide_stands(seen: Seen, hers: HerLabels, label: Label) {
  claim if guide.labels(seen).has(label) { value_at(seen, hers, label.key) == label.value }
  claim if value_at(seen, hers, label.key) == label.value {
    guide.labels(seen).has(label) or hers.kept.get(label.key) == label.value
  }
}

proof fn withheld_is_missing(seen: Seen, hers: HerLabels) {
  claim changes_at(seen, hers).withholds
    == ((hers.kept.has("surface") and value_at(seen, hers, "surface") is none)
      or (hers.kept.has("bridge") and value_at(seen, hers, "bridge") is none)
      or (hers.kept.has("ford") and value_at(seen, hers, "ford") is none))
}

pub proof fn same_labels_are_same_changes(
  first: Seen,
  second: Seen,
  hers: HerLabels,
  a: Labels,
  b: Labels,
) {
  require gives(first, hers, a) and gives(second, hers, b)
  claim if a == b { changes_at(first, hers) == changes_at(second, hers) }

  if a == b {
    prove every key: Text { value_at(first, hers, key) == value_at(second, hers, key) } by {
      prove a.get(key) == b.get(key)
    }

    prove every label: Label {
      changes_at(first, hers).added.has(label) == changes_at(second, hers).added.has(label)
    } by {
      guide_stands(first, hers, label)
      guide_stands(second, hers, label)
    }

    filter_same(
      Label.all,
      label => is_added(label, first, hers),
      label => is_added(label, second, hers),
    )
    prove changes_at(first, hers).added == changes_at(second, hers).added
    withheld_is_missing(first, hers)
    withheld_is_missing(second, hers)
  }
}

pub spec fn lacks_ground(labels: Labels) -> Bool {
  not (labels.has("surface") or labels.has("bridge") or labels.has("ford"))
}

pub proof fn hidden_lacks_ground(seen: Seen, hers: HerLabels, labels: Labels) {
  require gives(seen, hers, labels)
  claim seen.sight == :clear or lacks_ground(labels)
}

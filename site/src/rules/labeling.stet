// The labels of one stretch: the guide's, and then those that her line had.
import ./answers { Seen }
import ./guide { Label }
import ./her_labels { HerLabels }
import ./labeling_spec { gives, value_at }
import ./left_off

// Each key has one value, and two of these are equal if they have the same labels in any order.
pub type Labels = Map<Text, Text>

// `from_guide` has those of the labels that the guide gives to every meter. The rest are hers.
pub data Labeling { labels: Labels, from_guide: List<Label>, is_guess: Bool }

pub fn Labeling.reason(self, key: Str) -> Text {
  @from_guide.first_where(label => label.key == key)?.reason else "It was on your line."
}

pub fn Labeling.texts(self) -> List<Text> { @labels.map((key, value) => "{key}={value}") }

// How the labels at one spot differ from her line's: the guide's that are new, and her keys that
// are left off. Neighbors are joined by comparing these, which is right because two spots have the
// same labels just if they have the same Changes. Comparing the guide's labels wouldn't do, since
// hers can make two spots alike, and comparing all the labels is slow if she has many.
pub data Changes { added: List<Label>, left_off: List<Text> }

fn is_added(label: Label, seen: Seen, hers: HerLabels) -> Bool {
  guide.labels(seen).has(label) and hers.kept.get(label.key) != label.value
}

pub fn changes_at(seen: Seen, hers: HerLabels) -> Changes {
  claim every label: Label {
    result.added.has(label)
      == (guide.labels(seen).has(label) and hers.kept.get(label.key) != label.value)
  }

  claim every key: Text {
    result.left_off.has(key) == (hers.kept.has(key) and value_at(seen, hers, key) is none)
  }

  Changes {
    added: Label.all.filter(label => is_added(label, seen, hers)),
    left_off: left_off.keys_at(seen, hers),
  }
}

// The guide's labels come first, and then hers in the file's order.
fn combined(given: [Label], left_off: [Text], hers: HerLabels) -> Labels {
  claim every key: Text {
    result.get(key) == combined_value(given, left_off, hers, key)
  }

  var labels = Labels()
  for i, label in given {
    invariant every key: Text { labels.get(key) == guides_value(given[..i], key) }

    labels[label.key] = label.value
  }

  for key, value in hers.kept {
    invariant every other: Text {
      labels.get(other)
        == if _rest.has(other) {
          guides_value(given, other)
        } else {
          combined_value(given, left_off, hers, other)
        }
    }

    if not labels.has(key) and not left_off.has(key) { labels[key] = value }
  }

  labels
}

// `answers` are all that she gave along one stretch. They can differ, though its labels don't.
pub fn Labeling.new(answers: [Seen], changes: Changes, hers: HerLabels) -> Labeling {
  proved require not answers.is_empty()
    and every seen in answers { changes_at(seen, hers) == changes }
  claim every seen in answers { gives(seen, hers, result.labels) }
  claim result.is_guess == any seen in answers {
    seen.sight != :clear or seen.way == :unsure or seen.water == :unsure
  }

  from_guide =
    guide.labels(answers[0]).filter(label => answers.all(seen => guide.labels(seen).has(label)))

  prove every seen in answers {
    every label in changes.added { guide.labels(seen).has(label) }
  }

  prove every label in changes.added { from_guide.has(label) }
  prove every seen in answers {
    every key: Text {
      combined_value(from_guide, changes.left_off, hers, key) == value_at(seen, hers, key)
    }
  } by {
    shared_is_enough(seen, from_guide, hers, key)
  }

  Labeling {
    labels: combined(from_guide, changes.left_off, hers),
    from_guide,
    is_guess: answers.any(seen => guide.is_guess(guide.labels(seen))),
  }
}

// Nothing below runs. It's what the prover needs for the claims above and in stretches.stet.

spec fn guides_value(given: [Label], key: Text) -> Text? {
  (try given.last_where(label => label.key == key)).value
}

spec fn combined_value(given: [Label], left_off: [Text], hers: HerLabels, key: Text) -> Text? {
  if guides_value(given, key) is some(value) { return value }
  if left_off.has(key) { none } else { hers.kept.get(key) }
}

// Where the guide gives a label to only part of a stretch, it's one of hers too.
proof fn shared_is_enough(seen: Seen, shared: [Label], hers: HerLabels, key: Text) {
  require every label in shared { guide.labels(seen).has(label) }
  require every label in changes_at(seen, hers).added { shared.has(label) }
  claim combined_value(shared, changes_at(seen, hers).left_off, hers, key)
    == value_at(seen, hers, key)

  if shared.last_where(label => label.key == key) is none
      and guide.labels(seen).last_where(label => label.key == key) is some(label) {
    prove not changes_at(seen, hers).added.has(label)
  }
}

proof fn guide_stands(seen: Seen, hers: HerLabels, label: Label) {
  claim if guide.labels(seen).has(label) { value_at(seen, hers, label.key) == label.value }
  claim if value_at(seen, hers, label.key) == label.value {
    guide.labels(seen).has(label) or hers.kept.get(label.key) == label.value
  }
}

// This is why no two neighbors are left with the same labels.
pub proof fn same_labels_are_same_changes(
  first: Seen,
  second: Seen,
  hers: HerLabels,
  a: Labels,
  b: Labels,
) {
  require gives(first, hers, a) and gives(second, hers, b)
  claim if a == b { changes_at(first, hers) == changes_at(second, hers) }

  if a == b {
    prove every key: Text { value_at(first, hers, key) == value_at(second, hers, key) } by {
      prove a.get(key) == b.get(key)
    }

    prove every label: Label {
      changes_at(first, hers).added.has(label) == changes_at(second, hers).added.has(label)
    } by {
      guide_stands(first, hers, label)
      guide_stands(second, hers, label)
    }

    filter_same(
      Label.all,
      label => is_added(label, first, hers),
      label => is_added(label, second, hers),
    )
    prove changes_at(first, hers).added == changes_at(second, hers).added
    left_off.order_is_fixed(first, second, hers)
  }
}

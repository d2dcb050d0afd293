// The labels of one stretch: the guide's, and then those that her line had.
import ./answers { Seen }
import ./guide { Label }
import ./her_labels { HerLabels }

// Each key has one value, and two of these are equal if they have the same labels in any order.
pub type Labels = Map<Text, Text>

// `from_guide` has those of the labels that the guide gives to every meter. The rest are hers.
pub data Labeling { labels: Labels, from_guide: List<Label>, is_guess: Bool }

pub fn Labeling.reason(self, key: Str) -> Text {
  @from_guide.first_where(label => label.key == key)?.reason else "It was on your line."
}

pub fn Labeling.texts(self) -> List<Text> { @labels.map((key, value) => "{key}={value}") }

// A key has the guide's value. Failing that it has hers, if it may go there.
spec fn value_at(seen: Seen, hers: HerLabels, key: Text) -> Text? {
  if guide.labels(seen).last_where(label => label.key == key) is some(label) { return label.value }
  if is_left_off(seen, hers, key) { none } else { hers.kept.get(key) }
}

spec fn is_left_off(seen: Seen, hers: HerLabels, key: Text) -> Bool {
  is_hidden = seen.sight != :clear
  is_crossing = seen.water is :bridge | :ford | :culvert | :unsure
  fixme = hers.kept.get("fixme")
  says_hidden = fixme == "not visible, line is a guess"
    or fixme == "not visible, line and water crossing are guesses"
  is_guides = says_hidden or fixme == "water crossing, type unknown"
  (key == "surface" and is_hidden)
    or ((key == "bridge" or key == "ford") and (is_hidden or is_crossing))
    or (key == "layer" and hers.kept.has("bridge") and (is_hidden or is_crossing))
    or (key == "fixme" and not is_hidden and is_guides and seen.water is :bridge | :ford | :culvert)
    or (key == "fixme" and not is_hidden and says_hidden and seen.surface is :paved | :unpaved)
}

pub spec fn gives(seen: Seen, hers: HerLabels, labels: Labels) -> Bool {
  every key: Text { labels.get(key) == value_at(seen, hers, key) }
}

// How the labels at one spot differ from her line's. `withheld` has the keys that it goes without.
pub data Changes { added: List<Label>, withheld: List<Text> }

const doubted_keys: List<Text> = ["surface", "bridge", "ford", "layer", "fixme"]

// Whether her answers at one spot overrule what her line had for this key.
fn is_overruled(key: Str, seen: Seen, hers: HerLabels) -> Bool {
  is_plain_road = seen.sight == :clear and seen.water == :dry
  match key {
    "surface" => seen.sight != :clear
    "bridge" | "ford" => not is_plain_road
    // Without a bridge, her layer is about something else, such as a tunnel.
    "layer" => not is_plain_road and hers.kept.has("bridge")
    "fixme" => hers.kept.get(key) is some(note) and is_settled(note, seen)
    else => false
  }
}

// Whether this is a fixme of the guide's, from an earlier download, that she can now clear.
fn is_settled(note: Str, seen: Seen) -> Bool {
  if seen.sight != :clear { return false }
  knows_crossing = seen.water is :bridge | :ford | :culvert
  if note == Label.guessed_crossing.value { return knows_crossing }
  (note == Label.guessed_line.value or note == Label.guessed_both.value)
    and (knows_crossing or seen.surface != :unsure)
}

fn is_withheld(key: Str, seen: Seen, hers: HerLabels) -> Bool {
  claim result == (hers.kept.has(key) and value_at(seen, hers, key) is none)

  hers.kept.has(key)
    and is_overruled(key, seen, hers)
    and guide.labels(seen).all(label => label.key != key)
}

fn is_added(label: Label, seen: Seen, hers: HerLabels) -> Bool {
  guide.labels(seen).has(label) and hers.kept.get(label.key) != label.value
}

pub fn changes_at(seen: Seen, hers: HerLabels) -> Changes {
  claim every label: Label {
    result.added.has(label)
      == (guide.labels(seen).has(label) and hers.kept.get(label.key) != label.value)
  }

  claim every key: Text {
    result.withheld.has(key) == (hers.kept.has(key) and value_at(seen, hers, key) is none)
  }

  Changes {
    added: Label.all.filter(label => is_added(label, seen, hers)),
    withheld: doubted_keys.filter(key => is_withheld(key, seen, hers)),
  }
}

// The guide's labels come first, and then hers in the file's order.
fn combined(given: [Label], withheld: [Text], hers: HerLabels) -> Labels {
  claim every key: Text {
    result.get(key) == combined_value(given, withheld, hers, key)
  }

  var labels = Labels()
  for i, label in given {
    invariant every key: Text { labels.get(key) == guides_value(given[..i], key) }

    labels[label.key] = label.value
  }

  for key, value in hers.kept {
    invariant every other: Text {
      labels.get(other)
        == if _rest.has(other) {
          guides_value(given, other)
        } else {
          combined_value(given, withheld, hers, other)
        }
    }

    if not labels.has(key) and not withheld.has(key) { labels[key] = value }
  }

  labels
}

// `answers` are all that she gave along one stretch. They can differ, though its labels don't.
pub fn Labeling.new(answers: [Seen], changes: Changes, hers: HerLabels) -> Labeling {
  proved require not answers.is_empty()
    and every seen in answers { changes_at(seen, hers) == changes }
  claim every seen in answers { gives(seen, hers, result.labels) }
  claim result.is_guess == any seen in answers {
    seen.sight != :clear or seen.way == :unsure or seen.water == :unsure
  }

  from_guide =
    guide.labels(answers[0]).filter(label => answers.all(seen => guide.labels(seen).has(label)))

  prove every seen in answers {
    every label in changes.added { guide.labels(seen).has(label) }
  }

  prove every label in changes.added { from_guide.has(label) }
  prove every seen in answers {
    every key: Text {
      combined_value(from_guide, changes.withheld, hers, key) == value_at(seen, hers, key)
    }
  } by {
    shared_is_enough(seen, from_guide, hers, key)
  }

  Labeling {
    labels: combined(from_guide, changes.withheld, hers),
    from_guide,
    is_guess: answers.any(seen => guide.is_guess(guide.labels(seen))),
  }
}

spec fn guides_value(given: [Label], key: Text) -> Text? {
  (try given.last_where(label => label.key == key)).value
}

spec fn combined_value(given: [Label], withheld: [Text], hers: HerLabels, key: Text) -> Text? {
  if guides_value(given, key) is some(value) { return value }
  if withheld.has(key) { none } else { hers.kept.get(key) }
}

// Where the guide gives a label to only part of a stretch, it's one of hers too.
proof fn shared_is_enough(seen: Seen, shared: [Label], hers: HerLabels, key: Text) {
  require every label in shared { guide.labels(seen).has(label) }
  require every label in changes_at(seen, hers).added { shared.has(label) }
  claim combined_value(shared, changes_at(seen, hers).withheld, hers, key)
    == value_at(seen, hers, key)

  if shared.last_where(label => label.key == key) is none
      and guide.labels(seen).last_where(label => label.key == key) is some(label) {
    prove not changes_at(seen, hers).added.has(label)
  }
}

proof fn guide_stands(seen: Seen, hers: HerLabels, label: Label) {
  claim if guide.labels(seen).has(label) { value_at(seen, hers, label.key) == label.value }
  claim if value_at(seen, hers, label.key) == label.value {
    guide.labels(seen).has(label) or hers.kept.get(label.key) == label.value
  }
}

pub proof fn same_labels_are_same_changes(
  first: Seen,
  second: Seen,
  hers: HerLabels,
  a: Labels,
  b: Labels,
) {
  require gives(first, hers, a) and gives(second, hers, b)
  claim if a == b { changes_at(first, hers) == changes_at(second, hers) }

  if a == b {
    prove every key: Text { value_at(first, hers, key) == value_at(second, hers, key) } by {
      prove a.get(key) == b.get(key)
    }

    prove every label: Label {
      changes_at(first, hers).added.has(label) == changes_at(second, hers).added.has(label)
    } by {
      guide_stands(first, hers, label)
      guide_stands(second, hers, label)
    }

    filter_same(
      Label.all,
      label => is_added(label, first, hers),
      label => is_added(label, second, hers),
    )
    prove changes_at(first, hers).added == changes_at(second, hers).added
    filter_same(
      doubted_keys,
      key => is_withheld(key, first, hers),
      key => is_withheld(key, second, hers),
    )
  }
}

pub spec fn lacks_ground(labels: Labels) -> Bool {
  not (labels.has("surface") or labels.has("bridge") or labels.has("ford"))
}

pub spec fn is_true_to_crossing(seen: Seen, labels: Labels) -> Bool {
  seen.water == :dry
    or (labels.has("bridge") == (seen.sight == :clear and seen.water == :bridge)
      and labels.has("ford") == (seen.sight == :clear and seen.water == :ford))
}

pub spec fn doubts_what_she_saw(seen: Seen, labels: Labels) -> Bool {
  saw_crossing = seen.sight == :clear and seen.water != :dry and seen.water != :unsure
  saw_road = saw_crossing or (seen.sight == :clear and seen.surface != :unsure)
  fixme = labels.get("fixme")
  (saw_road and (fixme == Label.guessed_line.value or fixme == Label.guessed_both.value))
    or (saw_crossing and fixme == Label.guessed_crossing.value)
}

pub proof fn agrees_with_her(seen: Seen, hers: HerLabels, labels: Labels) {
  require gives(seen, hers, labels)
  claim seen.sight == :clear or lacks_ground(labels)
  claim is_true_to_crossing(seen, labels)
  claim not doubts_what_she_saw(seen, labels)
}

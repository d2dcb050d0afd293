// What the labels at one spot have to be, for the claims to compare with. Nothing here runs. It
// says again what left_off.stet and labeling.stet do, and is kept apart from them so that one slip
// can't change both.
import ./answers { Seen }
import ./guide { Label }
import ./her_labels { HerLabels }

// A key has the guide's value. Failing that it has hers, if it may go there.
pub spec fn value_at(seen: Seen, hers: HerLabels, key: Text) -> Text? {
  if guide.labels(seen).last_where(label => label.key == key) is some(label) { return label.value }
  if is_left_off(seen, hers, key) { none } else { hers.kept.get(key) }
}

spec fn is_left_off(seen: Seen, hers: HerLabels, key: Text) -> Bool {
  is_hidden = seen.sight != :clear
  is_crossing = seen.water is :bridge | :ford | :culvert | :unsure
  fixme = hers.kept.get("fixme")
  says_hidden = fixme == "not visible, line is a guess"
    or fixme == "not visible, line and water crossing are guesses"
  is_guides = says_hidden or fixme == "water crossing, type unknown"
  (key == "surface" and is_hidden)
    or ((key == "bridge" or key == "ford") and (is_hidden or is_crossing))
    or (key == "layer" and hers.kept.has("bridge") and (is_hidden or is_crossing))
    or (key == "fixme" and not is_hidden and is_guides and seen.water is :bridge | :ford | :culvert)
    or (key == "fixme" and not is_hidden and says_hidden and seen.surface is :paved | :unpaved)
}

pub spec fn gives(seen: Seen, hers: HerLabels, labels: Map<Text, Text>) -> Bool {
  every key: Text { labels.get(key) == value_at(seen, hers, key) }
}

// The rest are the three harms that must never happen, each with a proof that it doesn't.

pub spec fn lacks_ground(labels: Map<Text, Text>) -> Bool {
  not (labels.has("surface") or labels.has("bridge") or labels.has("ford"))
}

pub proof fn hidden_lacks_ground(seen: Seen, hers: HerLabels, labels: Map<Text, Text>) {
  require gives(seen, hers, labels)
  claim seen.sight == :clear or lacks_ground(labels)
}

pub spec fn is_true_to_crossing(seen: Seen, labels: Map<Text, Text>) -> Bool {
  seen.water == :dry
    or (labels.has("bridge") == (seen.sight == :clear and seen.water == :bridge)
      and labels.has("ford") == (seen.sight == :clear and seen.water == :ford))
}

pub proof fn crossing_is_as_marked(seen: Seen, hers: HerLabels, labels: Map<Text, Text>) {
  require gives(seen, hers, labels)
  claim is_true_to_crossing(seen, labels)
}

pub spec fn denies_what_she_saw(seen: Seen, labels: Map<Text, Text>) -> Bool {
  saw_crossing = seen.sight == :clear and seen.water != :dry and seen.water != :unsure
  saw_road = saw_crossing or (seen.sight == :clear and seen.surface != :unsure)
  fixme = labels.get("fixme")
  (saw_road and (fixme == Label.guessed_line.value or fixme == Label.guessed_both.value))
    or (saw_crossing and fixme == Label.guessed_crossing.value)
}

pub proof fn no_fixme_denies_what_she_saw(seen: Seen, hers: HerLabels, labels: Map<Text, Text>) {
  require gives(seen, hers, labels)
  claim not denies_what_she_saw(seen, labels)
}

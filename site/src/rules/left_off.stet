// Which of her line's labels are left off at one spot, because of what she answered there.
import ./answers { Seen }
import ./guide { Label }
import ./her_labels { HerLabels }
import ./labeling_spec { value_at }

pub fn keys_at(seen: Seen, hers: HerLabels) -> List<Text> {
  claim every key: Text {
    result.has(key) == (hers.kept.has(key) and value_at(seen, hers, key) is none)
  }

  verdicts_at(seen, hers).filter(verdict => verdict.1).map(verdict => verdict.0)
}

// Each key that may be left off, and whether it is.
fn verdicts_at(seen: Seen, hers: HerLabels) -> List<(Text, Bool)> {
  is_hidden = seen.sight != :clear
  is_hidden_or_crossing = is_hidden or seen.water != :dry
  rules: List<(Text, Bool)> = [
    ("surface", is_hidden),
    ("bridge", is_hidden_or_crossing),
    ("ford", is_hidden_or_crossing),
    // Without a bridge, her layer is about something else, such as a tunnel.
    ("layer", is_hidden_or_crossing and hers.kept.has("bridge")),
    ("fixme", hers.kept.get("fixme") is some(fixme) and is_outdated(fixme, seen)),
  ]

  // Where the guide gives the same key, its value replaces hers, and the key stays.
  given = guide.labels(seen)
  rules.map(((key, applies)) => {
    (key, applies and hers.kept.has(key) and given.all(label => label.key != key))
  })
}

// Whether this is a fixme of the guide's, from an earlier download, about something she now sees.
fn is_outdated(fixme: Str, seen: Seen) -> Bool {
  if seen.sight != :clear { return false }
  knows_crossing = seen.water is :bridge | :ford | :culvert
  if fixme == Label.guessed_crossing.value { return knows_crossing }
  (fixme == Label.guessed_line.value or fixme == Label.guessed_both.value)
    and (knows_crossing or seen.surface != :unsure)
}

// Stretches are joined by comparing these lists, so the same keys have to come in the same order.
pub proof fn order_is_fixed(first: Seen, second: Seen, hers: HerLabels) {
  require every key: Text {
    keys_at(first, hers).has(key) == keys_at(second, hers).has(key)
  }

  claim keys_at(first, hers) == keys_at(second, hers)

  (a, b) = (verdicts_at(first, hers), verdicts_at(second, hers))
  prove every verdict in a { verdict.1 == keys_at(first, hers).has(verdict.0) }
  prove every verdict in b { verdict.1 == keys_at(second, hers).has(verdict.0) }
  prove a == b
}

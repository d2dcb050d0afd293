// Splits the road into stretches, which have the guide's labels and then those that her line had.
import ./answers { Seen }
import ./guide { Label }
import ./her_labels { HerLabels }
import ./runs { Run }
import ./survey { Survey }

// Each key has one value, and two of these are equal if they have the same labels in any order.
pub type Labels = Map<Text, Text>

// `from_guide` has those of the labels that the guide gives to every meter. The rest are hers.
pub data Labeling { labels: Labels, from_guide: List<Label>, is_guess: Bool }

pub type Stretch = Run<Labeling>

pub fn Labeling.reason(self, key: Str) -> Text {
  @from_guide.first_where(label => label.key == key)?.reason else "It was on your line."
}

pub fn Labeling.texts(self) -> List<Text> { @labels.map((key, value) => "{key}={value}") }

// A part that she couldn't see never gets one of these, even if her line had it.
fn needs_sight(key: Str) -> Bool { key == "surface" or key == "bridge" or key == "ford" }

fn labels_at(seen: Seen, hers: HerLabels) -> Labels {
  var labels = hers.kept.filter((key, _) => seen.sight == :clear or not needs_sight(key))
  for label in guide.labels(seen) { labels[label.key] = label.value }
  labels
}

// The guide's labels come first, and then hers in the file's order.
fn in_order(labels: Labels, from_guide: [Label], hers: HerLabels) -> Labels {
  Map.of_pairs(labels.map((key, value) => (key, value)).sorted_by(((key, _)) => {
    (
      from_guide.find_where(label => label.key == key) else from_guide.size,
      hers.kept.position(key) else 0,
    )
  }))
}

// `answers` are all that she gave along one stretch. They can differ, though its labels don't.
fn labeling(labels: Labels, answers: [Seen], hers: HerLabels) -> Labeling {
  from_guide =
    guide.labels(answers[0]).filter(label => answers.all(seen => guide.labels(seen).has(label)))

  Labeling {
    labels: in_order(labels, from_guide, hers),
    from_guide,
    is_guess: answers.any(seen => guide.is_guess(guide.labels(seen))),
  }
}

// What she has said decides the guide's labels, and those decide where hers go.
pub fn of(survey: Survey, hers: HerLabels) -> List<Stretch> {
  // The stretches cover the road exactly, and no meter is in two of them.
  claim if result.is_empty() {
    survey.length() == 0
  } else {
    result[0].from == 0 and result[result.size - 1].to == survey.length()
  }

  claim every stretch in result { stretch.from < stretch.to <= survey.length() }
  claim every i in 1..result.size { result[i - 1].to == result[i].from }
  claim every later in 0..result.size {
    every earlier in 0..later { result[earlier].to <= result[later].from }
  }

  // She's never told to split her line between the same labels, even in another order.
  claim every i in 1..result.size { result[i - 1].value.labels != result[i].value.labels }

  // At each meter, a key has the guide's value. Failing that it has hers, if it may go there.
  claim every stretch in result {
    every meter in stretch.from..stretch.to {
      survey.seen.at(meter) is some(seen) and has_just_its_labels(stretch.value.labels, seen, hers)
    }
  }

  // Nobody is told of a surface, a bridge or a ford on a stretch with even one hidden meter.
  claim every stretch in result {
    every key, _ in stretch.value.labels {
      if key == "surface" or key == "bridge" or key == "ford" {
        every meter in stretch.from..stretch.to { survey.seen.at(meter)?.sight == some(:clear) }
      }
    }
  }

  // A stretch is shown as seen just if, at each meter, she saw it and could tell its kind and how
  // it crosses any water.
  claim every stretch in result {
    stretch.value.is_guess == any meter in stretch.from..stretch.to {
      survey.seen.at(meter) is some(seen)
        and (seen.sight != :clear or seen.way == :unsure or seen.water == :unsure)
    }
  }

  survey.seen.map(seen => labels_at(seen, hers)).all.map(run => {
    answers = survey.seen.touching(run.from, run.to).map(part => part.value)
    Stretch { from: run.from, to: run.to, value: labeling(run.value, answers, hers) }
  })
}

spec fn has_just_its_labels(labels: Labels, seen: Seen, hers: HerLabels) -> Bool {
  every key: Text {
    if guide.labels(seen).first_where(label => label.key == key) is some(label) {
      labels.get(key) == label.value
    } else if seen.sight != :clear and (key == "surface" or key == "bridge" or key == "ford") {
      not labels.has(key)
    } else {
      labels.get(key) == hers.kept.get(key)
    }
  }
}

// The keys of the labels that her line had, and that some stretch lacks or has with another value.
pub fn changed_keys(listed: [Stretch], hers: HerLabels) -> List<Text> {
  hers.had
    .filter(had => had.value is none or listed.any(it => it.value.labels.get(had.key) != had.value))
    .map(had => had.key)
}

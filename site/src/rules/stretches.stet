// Splits the road wherever its labels change, and finds which of her line's labels that alters.
import ./her_labels { HerLabels, Property }
import ./labeling { Changes, Labeling, changes_at }
import ./labeling_spec { denies_what_she_saw, gives, is_true_to_crossing, lacks_ground }
import ./runs { Run }
import ./survey { Survey }

pub type Stretch = Run<Labeling>

// Neighbors are joined after her labels are added, since those can make them identical.
pub fn of(survey: Survey, hers: HerLabels) -> List<Stretch> {
  // The stretches cover the road exactly, and no meter is in two of them.
  claim if result.is_empty() {
    survey.length() == 0
  } else {
    result[0].from == 0 and result[result.size - 1].to == survey.length()
  }

  claim every stretch in result { stretch.from < stretch.to <= survey.length() }
  claim every i in 1..result.size { result[i - 1].to == result[i].from }
  claim every later in 0..result.size {
    every earlier in 0..later { result[earlier].to <= result[later].from }
  }

  // She's never told to split her line between the same labels, even in another order.
  claim every i in 1..result.size { result[i - 1].value.labels != result[i].value.labels }

  // A stretch has the right labels for each of its meters, and no others.
  claim every stretch in result {
    every meter in stretch.from..stretch.to {
      survey.seen.at(meter) is some(seen) and gives(seen, hers, stretch.value.labels)
    }
  }

  // Nobody is told of a surface, a bridge or a ford on a stretch with even one hidden meter.
  claim every stretch in result {
    every key, _ in stretch.value.labels {
      if key == "surface" or key == "bridge" or key == "ford" {
        every meter in stretch.from..stretch.to { survey.seen.at(meter)?.sight == some(:clear) }
      }
    }
  }

  // Where she marked a crossing, nobody is told of a bridge or a ford unless she saw just that.
  claim every stretch in result {
    every meter in stretch.from..stretch.to {
      survey.seen.at(meter) is some(seen) and is_true_to_crossing(seen, stretch.value.labels)
    }
  }

  // None of the page's own warnings is left on a part where she has seen what it's about.
  claim every stretch in result {
    every meter in stretch.from..stretch.to {
      survey.seen.at(meter) is some(seen) and not denies_what_she_saw(seen, stretch.value.labels)
    }
  }

  // A stretch is shown as seen just if, at each meter, she saw it and could tell its kind and how
  // it crosses any water.
  claim every stretch in result {
    stretch.value.is_guess == any meter in stretch.from..stretch.to {
      survey.seen.at(meter) is some(seen)
        and (seen.sight != :clear or seen.way == :unsure or seen.water == :unsure)
    }
  }

  joined = survey.seen.map(seen => changes_at(seen, hers))
  var found = List<Stretch>()
  for i, run in joined.all {
    invariant found.size == i
    invariant every j in 0..i {
      found[j].from == joined.all[j].from
        and found[j].to == joined.all[j].to
        and has_labels_of_each_meter(found[j], survey, hers)
        and found[j].value.is_guess == has_guessed_meter(found[j], survey)
    }

    found.push(stretch_over(run, survey, hers))
  }

  prove every i in 1..found.size { found[i - 1].value.labels != found[i].value.labels } by {
    if survey.seen.at(found[i - 1].from) is some(first)
        and survey.seen.at(found[i].from) is some(second) {
      prove joined.all[i - 1].value == changes_at(first, hers)
      prove joined.all[i].value == changes_at(second, hers)
      labeling.same_labels_are_same_changes(
        first,
        second,
        hers,
        found[i - 1].value.labels,
        found[i].value.labels,
      )
    }
  }

  prove every stretch in found {
    every meter in stretch.from..stretch.to {
      survey.seen.at(meter) is some(seen)
        and (seen.sight == :clear or lacks_ground(stretch.value.labels))
        and is_true_to_crossing(seen, stretch.value.labels)
        and not denies_what_she_saw(seen, stretch.value.labels)
    }
  } by {
    if survey.seen.at(meter) is some(seen) {
      labeling_spec.hidden_lacks_ground(seen, hers, stretch.value.labels)
      labeling_spec.crossing_is_as_marked(seen, hers, stretch.value.labels)
      labeling_spec.no_fixme_denies_what_she_saw(seen, hers, stretch.value.labels)
    }
  }

  found
}

fn stretch_over(run: Run<Changes>, survey: Survey, hers: HerLabels) -> Stretch {
  proved require run.from < run.to and every meter in run.from..run.to {
    survey.seen.at(meter) is some(seen) and changes_at(seen, hers) == run.value
  }

  claim result.from == run.from and result.to == run.to
  claim has_labels_of_each_meter(result, survey, hers)
  claim result.value.is_guess == has_guessed_meter(result, survey)

  answers = survey.seen.values_between(run.from, run.to)
  Stretch { from: run.from, to: run.to, value: Labeling(answers, run.value, hers) }
}

// The keys of the labels that her line had, and that some stretch lacks or has with another value.
pub fn changed_keys(listed: [Stretch], hers: HerLabels) -> List<Text> {
  claim every key: Text {
    result.has(key) == any had in hers.had { had.key == key and not is_on_every(listed, had) }
  }

  hers.had
    .filter(had => had.value is none or listed.any(it => it.value.labels.get(had.key) != had.value))
    .map(had => had.key)
}

// Nothing below runs.

spec fn has_labels_of_each_meter(stretch: Stretch, survey: Survey, hers: HerLabels) -> Bool {
  every meter in stretch.from..stretch.to {
    survey.seen.at(meter) is some(seen) and gives(seen, hers, stretch.value.labels)
  }
}

spec fn has_guessed_meter(stretch: Stretch, survey: Survey) -> Bool {
  any meter in stretch.from..stretch.to {
    survey.seen.at(meter) is some(seen)
      and (seen.sight != :clear or seen.way == :unsure or seen.water == :unsure)
  }
}

spec fn is_on_every(listed: [Stretch], property: Property) -> Bool {
  property.value is some(value)
    and every stretch in listed { stretch.value.labels.get(property.key) == some(value) }
}

// Whatever the file's features had, she never loses any of it without being told.
pub proof fn nothing_is_lost_silently(features: [List<Property>], listed: [Stretch]) {
  claim every feature in features {
    every property in feature {
      is_on_every(listed, property) or changed_keys(listed, HerLabels(features)).has(property.key)
    }
  }
}

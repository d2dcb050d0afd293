// A volunteer's answers along one road, and the ways in which she can change them.
import json { Json }
import ./answers { Answer, Seen, Topic }
import ./runs { Run, Runs }

// One answer, with where it starts and stops.
pub type Mark = Run<Answer>

pub data Survey is Json { seen: Runs<Seen> }

pub fn Survey.new(length: Size) -> Survey {
  claim result.length() == length
  claim every meter in 0..length { result.seen.at(meter) == some(Seen {}) }

  var seen = Runs<Seen>.new()
  seen.extend(length, Seen {})
  Survey { seen }
}

pub fn Survey.length(self) -> Size { @seen.length }

// What she has said in answer to one question at one meter. It's none off the road.
pub spec fn Survey.said(self, topic: Topic, meter: Int) -> Answer? {
  seen = try @seen.at(meter)
  seen.answer_to(topic)
}

// Her answers to one question, from one end of the road to the other.
pub fn Survey.lane(self, topic: Topic) -> Runs<Answer> {
  claim result.length == @length()
  claim every meter in 0..@length() { result.at(meter) == @said(topic, meter) }

  @seen.map(seen => seen.answer_to(topic))
}

pub fn Survey.marks(self, topic: Topic) -> List<Mark> {
  // A mark that reached too far would take other answers with it when she moved or removed it.
  claim every mark in result {
    not mark.value.is_blank()
      and mark.from < mark.to
      and every meter in mark.from..mark.to { @said(topic, meter) == some(mark.value) }
  }

  claim every meter in 0..@length() {
    @said(topic, meter) == some(topic.blank()) or any mark in result { mark.has(meter) }
  }

  @lane(topic).all.filter(mark => not mark.value.is_blank())
}

// This is none if the answer changes between the two points.
pub fn Survey.shared_answer(self, topic: Topic, from: Size, to: Size) -> Answer? {
  claim if result is not none {
    every meter in from..min(to, @length()) { @said(topic, meter) == result }
  }

  claim if result is none and from < to <= @length() {
    any meter in from..to { @said(topic, meter) != @said(topic, from) }
  }

  [only] = @lane(topic).touching(from, to) else {
    proof @lane(topic).changes_unless_one_run(from, to)
    return none
  }

  only.value
}

pub fn Survey.has_marks(self) -> Bool { @has_answers_past(0) }

pub fn Survey.has_answers_past(self, distance: Size) -> Bool {
  // This decides whether she's told that a shorter road has dropped some of her answers.
  claim result == any meter in distance..@length() { @seen.at(meter) != some(Seen {}) }

  prove every run in @seen.touching(distance, @length()) {
    @seen.at(max(run.from, distance)) == some(run.value)
  }

  @seen.touching(distance, @length()).any(run => run.value != Seen {})
}

// If a change lost track of what's hidden, a surface that she never saw could become a label.
spec fn hides_the_same(survey: Survey, earlier: Survey) -> Bool {
  every meter in 0..earlier.length() {
    survey.seen.at(meter)?.sight == earlier.seen.at(meter)?.sight
  }
}

// Any part of the mark that's past the end of the road is left out.
pub fn Survey.add(edit self, mark: Mark) {
  claim @length() == old @length()
  claim every meter in 0..@length() {
    if mark.from <= meter < mark.to {
      old @seen.at(meter) is some(before) and @seen.at(meter) == some(before.answered(mark.value))
    } else {
      @seen.at(meter) == old @seen.at(meter)
    }
  }

  claim if mark.value is not :sight(_) { hides_the_same(self, old self) }

  var marked = Runs<Seen>.new()
  for i, run in @seen.all {
    invariant marked.length == if i == 0 { 0 } else { @seen.all[i - 1].to }

    // The part that has been rebuilt differs from the old road only inside the mark.
    invariant every meter in 0..marked.length {
      @seen.at(meter) is some(before)
        and marked.at(meter)
          == some(if mark.has(meter) { before.answered(mark.value) } else { before })
    }

    // A run has a part before the mark, a part in it and a part after it. Any may be empty.
    marked.extend(min(run.to, mark.from), run.value)
    marked.extend(min(run.to, mark.to), run.value.answered(mark.value))
    marked.extend(run.to, run.value)
  }

  @seen = marked
}

pub fn Survey.remove(edit self, mark: Mark) {
  claim @length() == old @length()
  claim every meter in 0..@length() { mark.has(meter) or @seen.at(meter) == old @seen.at(meter) }

  // Under the mark, its own question is left blank, and the other three keep their answers.
  claim every meter in 0..@length() {
    every topic: Topic {
      if mark.from <= meter < mark.to and topic == mark.value.topic() {
        @said(topic, meter) == some(topic.blank())
      } else {
        @said(topic, meter) == old @said(topic, meter)
      }
    }
  }

  claim if mark.value is not :sight(_) { hides_the_same(self, old self) }

  @add(Mark { ..mark, value: mark.value.topic().blank() })
}

// Moves a mark or changes its answer. Where it no longer reaches, the question is left blank.
pub fn Survey.revise(edit self, before: Mark, after: Mark) {
  claim @length() == old @length()
  claim every meter in 0..@length() {
    before.has(meter) or after.has(meter) or @seen.at(meter) == old @seen.at(meter)
  }

  claim every meter in 0..@length() {
    every topic: Topic {
      if after.from <= meter < after.to and topic == after.value.topic() {
        @said(topic, meter) == some(after.value)
      } else if before.from <= meter < before.to and topic == before.value.topic() {
        @said(topic, meter) == some(topic.blank())
      } else {
        @said(topic, meter) == old @said(topic, meter)
      }
    }
  }

  claim if before.value is not :sight(_) and after.value is not :sight(_) {
    hides_the_same(self, old self)
  }

  @remove(before)
  @add(after)
}

// Gives one stretch new answers, and leaves every other meter of the road as it was.
pub fn Survey.correct(edit self, from: Size, to: Size, corrections: [Answer]) {
  claim @length() == old @length()
  claim every meter in 0..@length() { from <= meter < to or @seen.at(meter) == old @seen.at(meter) }

  // Inside it, each question gets the last correction to it, or else keeps its answer.
  claim every meter in from..min(to, @length()) {
    every topic: Topic {
      match corrections.last_where(answer => answer.topic() == topic) {
        some(latest) => @said(topic, meter) == some(latest)
        none => @said(topic, meter) == old @said(topic, meter)
      }
    }
  }

  claim if corrections.all(answer => answer is not :sight(_)) { hides_the_same(self, old self) }

  for answer in corrections { @add(Mark { from, to, value: answer }) }
}

// Moves the far end of the road. Answers stay at their distances, and any new part is blank.
pub fn Survey.resize(edit self, length: Size) {
  claim @length() == length
  claim every meter in 0..length { @seen.at(meter) == some(old @seen.at(meter) else Seen {}) }

  var resized = Runs<Seen>.new()
  for i, run in @seen.all {
    invariant resized.length == if i == 0 { 0 } else { min(@seen.all[i - 1].to, length) }
    invariant every meter in 0..resized.length { resized.at(meter) == @seen.at(meter) }

    resized.extend(min(run.to, length), run.value)
  }

  resized.extend(length, Seen {})
  @seen = resized
}
